from,to,light
depot,Asha,20
Asha,Bori,10
