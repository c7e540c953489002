region,south,north,west,east
Madagascar,-25.7,-11.9,43.2,50.5
Peru,-18.4,0,-81.4,-68.6
Mauritius,20°32'S,19°58'S,57°18'E,57°49'E
Fiji,-21,-12.4,176.8,-178
