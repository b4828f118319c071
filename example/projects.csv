project,subject,students,slots,reviews
Ant Highways,biology,Ada Okafor,all,2
Lemon Battery,chemistry,Ben Ruiz; Cleo Park,A; B,2
Paper Bridges,physics,Dev Shah,all,2
