well,x,y,layer,top_m
Anna-1,1000,0,chalk,15
Anna-1,1000,0,shale,100
