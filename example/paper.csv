Voucher,Locality,"Coordinates (°S, °W)"
M1,"PERU: Cusco, Río Urubamba","12°49′, 72°17′"
M2,"Iquitos, Peru",73.85 / 3.75
M3,Peru; Loreto,12 49 72 17
M4,Madagascar: Andasibe,"48,41 E; 18,93 S"
M5,Peru,N/A
