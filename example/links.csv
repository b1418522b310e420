from,to,heavy,pickup,note
depot,Amlia,35,25,
depot,Bhatar,50,40,
Amlia,Bhatar,30,20,
Bhatar,Chisa,25,20,
Chisa,depot,45,35,
Amlia,Dhunge,closed,30,weak bridge
Dhunge,Eklo,20,15,
Chisa,Gaira,40,30,
Gaira,Chisa,30,25,downhill
Gaira,Himal,closed,260,mountain track
Eklo,Jyamire,closed,closed,landslide
