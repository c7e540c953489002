specimen,region,latitude,longitude,batch
B-01,Peru,-12.83,-69.29,Quispe
B-02,Peru,-71.62,-12.91,Quispe
B-03,Madagascar,18.93,48.71,Rakoto
B-04,Madagascar,21.26,47.82,Rakoto
B-05,Mauritius,-20.00,57.25,Li
B-06,Fiji,16°50'S,179°58'W,Li
B-07,Fiji,-33.87,151.21,Li
