unit,test,value
A1,100,5.25
A1,200,0.5
A1,300,-40
A1,400,1001
A2,100,4.7
A2,200,0.12
A2,300,nan
A2,999,3.3
