slot,start,end
A,9:00,9:20
B,9:20,9:40
C,10:00,10:20
