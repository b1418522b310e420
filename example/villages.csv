village,need_kg,priority,unload_minutes
Amlia,2200,2,25
Bhatar,1500,1,20
Chisa,900,2,15
Dhunge,1800,1,20
Eklo,2600,3,20
Gaira,700,3,10
Himal,300,1,10
Jyamire,450,2,10
