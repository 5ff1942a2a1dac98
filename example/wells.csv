plate,well,role,sample,fam,hex,mother,father
P1,A1,blank,,310,205,,
P1,A2,blank,,290,195,,
P1,A3,AA,Alba,4100,400,,
P1,A4,AB,Alba-Bruna F1,2350,2150,,
P1,A5,BB,Bruna,540,3960,,
P1,B1,sample,seed-01,3900,420,Alba,Alba
P1,B2,sample,seed-02,2200,2250,Alba,Bruna
P1,B3,sample,seed-03,500,3700,Alba-Bruna F1,Alba-Bruna F1
P1,B4,sample,seed-04,4000,380,Alba,Bruna
P1,B5,sample,seed-05,340,230,Alba,Bruna
P2,A1,blank,,300,200,,
P2,A2,blank,,320,210,,
P2,A3,AA,Alba,4300,260,,
P2,A4,AB,Alba-Bruna F1,2700,890,,
P2,A5,BB,Bruna,480,1700,,
P2,B1,sample,seed-06,2650,870,Alba,Bruna
P2,B2,sample,seed-07,2800,930,Bruna,Landrace
P2,B3,sample,seed-08,390,1090,Bruna,Bruna
P2,B4,sample,seed-09,1200,1350,Bruna,Bruna
P2,B5,sample,seed-10,4150,270,Alba,Alba-Bruna F1
P3,A1,blank,,300,200,,
P3,A2,blank,,1900,260,,
P3,A3,AA,Alba,4200,410,,
P3,A4,AB,Alba-Bruna F1,2400,2100,,
P3,A5,BB,Bruna,560,3900,,
P3,B1,sample,seed-11,2300,2200,Alba,Bruna
P4,A1,blank,,300,200,,
P4,A3,AA,Alba,4000,390,,
P4,A4,AB,Alba-Bruna F1,700,3700,,
P4,A5,BB,Bruna,560,3850,,
P4,B1,sample,seed-12,600,3800,,
