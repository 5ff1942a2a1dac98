# seedcalls
Calls seed genotypes from two-dye plates, with boundaries drawn from each plate's controls, and compares the calls with those of the lab's fixed cutoffs.
