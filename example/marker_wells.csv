plate,marker,well,role,sample,fam,hex,mother,father
P1,M1,A1,blank,,300,200,,
P1,M1,A2,AA,,4100,400,,
P1,M1,A3,AB,,2300,2200,,
P1,M1,A4,BB,,500,4000,,
P1,M1,B1,sample,s1,2200,2250,Alba,Bruna
P1,M1,B2,sample,s2,3900,420,Alba,Bruna
P1,M1,B3,sample,s3,2200,2250,Alba,Bruna
P1,M1,B4,sample,s3,4000,380,Alba,Bruna
P1,M1,B5,sample,s4,4000,380,Alba,Cora
P1,M2,E1,blank,,500,400,,
P1,M2,E2,AA,,4420,480,,
P1,M2,E3,AB,,2900,1000,,
P1,M2,E4,BB,,700,2200,,
P1,M2,F1,sample,s1,2800,950,Alba,Bruna
P1,M2,F2,sample,s2,680,2100,Alba,Bruna
P1,M2,F3,sample,s3,2850,980,Alba,Bruna
P1,M2,F4,sample,s4,OVER,420,Alba,Cora
