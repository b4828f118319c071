school
Eastfield
Northgate
Westbrook
