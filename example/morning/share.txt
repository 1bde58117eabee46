A-103 in M1: add 96.9 g of black, for a predicted ΔE 0.39 (80% of the mix)
A-104 in M2: sample from 10:20
