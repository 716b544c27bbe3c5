west,0,0,0,20,0,0,1,0,0
middle,500,0,0,20,0,0.5,0.5,0,0
east,1000,0,0,20,0,1,0,-1,0
