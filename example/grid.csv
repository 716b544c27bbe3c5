x,y,layer,top_ms,speed
0,0,sea,0,1500
0,0,chalk,40,4000
0,0,shale,40,2500
1000,0,sea,0,1500
1000,0,chalk,20,4000
1000,0,shale,60,3000
