id,weight,length,width,height,zone,marks
A-100,4.2,12.2,10,8.5,5,residential
A-101,22,30,80.5,14,2,
