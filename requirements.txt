# files: legacy/fixed_cutoffs.py
