school,grade,capacity,enrolled
Alder,3,48,48
Birchwood,3,50,50
Cedar Hill,3,24,24
Dunmore,3,50,52
Alder,K,40,40
Birchwood,K,44,44
Cedar Hill,K,22,22
