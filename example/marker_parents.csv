line,marker,genotype
Alba,M1,AA
Alba,M2,BB
Bruna,M1,BB
Bruna,M2,AA
Cora,M1,AA
