vehicle,time,x,y
car,0,-30000,0
car,6000,60000,0
bike,0,0,-16000
bike,6000,0,14000
van,0,-66000,0
van,4000,14000,0
van,6000,44000,0
truck,4000,95000,0
truck,5000,85000,0
truck,6000,75000,3000
