truck,driver,class,capacity_kg
H1,Maya,heavy,6000
P1,Tenzin,pickup,1000
