fill,shares,price
F1,500,2500
F2,400,2503.5
F3,300,2508
F4,300,2514.5
