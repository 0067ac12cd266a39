spot,cell,dbm
gantry,crane,-55
gantry,paint,-65
line-1,press,-55
line-1,lathe,-65
booth,lathe,-55
booth,paint,-75
