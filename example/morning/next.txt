A-103 in M1: add 121.1 g of black, for a predicted ΔE 0.08
A-104 in M2: sample from 10:20
