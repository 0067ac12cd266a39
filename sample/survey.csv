spot,cell,dbm
line-1,assembly,-48
line-1,paint,-76
line-1,dock,-91
line-2,assembly,-52
line-2,press,-67.5
line-2,welding,-78
booth,paint,-45
booth,welding,-74
booth,stores,-79
gantry,crane,-50
gantry,dock,-66
gantry,press,-77
bay,dock,-47
bay,stores,-72
bay,crane,-88
