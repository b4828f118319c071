judge,student,tie
Mr. Ruiz,Ben Ruiz,relative
Prof. Adams,Cleo Park,mentor
