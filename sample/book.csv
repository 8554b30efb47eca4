loan,borrower,open_quantity,rebate_rate,lot_size
L-101,Alder Bank,9550,0.10,100
L-102,Birch Capital,50000,0.15,5000
L-103,Cedar Securities,2030,0.45,100
L-104,Alder Bank,12000,1.25,500
L-105,Dogwood Prime,800,2.00,1
