customer,network,kind,campus,building,floor,room
acme,10.1.0.0/22,office,Main,,,
acme,10.1.0.0/23,office,Main,North,,
acme,10.1.1.0/24,office,Main,North,2,
acme,10.1.2.0/23,office,Main,South,,
acme,10.9.0.0/16,remote,,,,
birch,10.1.0.0/16,office,,Depot,,
