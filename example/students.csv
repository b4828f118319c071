student,schools
Ada Okafor,Northgate
Ben Ruiz,Eastfield
Cleo Park,Westbrook
Dev Shah,Westbrook
