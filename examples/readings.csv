unit,test,value,result
A1,100,5.25,P
A1,200,0.5,P
A1,300,-40,P
A1,400,1001,
A2,100,4.7,F
A2,200,0.12,P
A2,300,nan,P
A2,999,3.3,P
