truck,driver,class,capacity_kg
T1,Maya,light,1000
