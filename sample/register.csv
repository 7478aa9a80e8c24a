code,status,door,path,junction,heading
KB-1,active,,Market Lane,bus stop,up
KB-1/1,active,Amina,,,
KB-1/2,active,Baraka,,,
KB-1-1,active,,Pump Alley,pump,up
KB-1-1/1,active,Chebet,,,
KB-1-2,active,,Clinic Path,clinic,up
KB-1-2/1,active,Faraji,,,
RW-1,active,,River Walk,railway,down
RW-1/1,active,Esther,,,
RW-1/2,active,Daudi,,,
