line,genotype
Alba,AA
Bruna,BB
Alba-Bruna F1,AB
Landrace,
