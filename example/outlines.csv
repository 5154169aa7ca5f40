vehicle,x,y
car,-2000,-900
car,2000,-900
car,2000,900
car,-2000,900
van,-2500,-1000
van,2500,-1000
van,2500,1000
van,-2500,1000
bike,-300,-900
bike,300,-900
bike,300,900
bike,-300,900
truck,-4000,-1200
truck,4000,-1200
truck,4000,1200
truck,-4000,1200
