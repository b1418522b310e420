village,need_kg,priority,unload_minutes
Asha,600,3,30
Bori,300,1,10
