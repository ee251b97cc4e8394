test,low,high,name
100,>=4.75,<=5.25,supply voltage
200,>0,<0.5,idle current
300,,<=85,temperature
400,,,serial number
