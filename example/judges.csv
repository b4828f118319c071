judge,subjects,slots,max_reviews,schools
Dr. Lin,biology; chemistry,all,2,Northgate
Mr. Ruiz,biology; physics,A; B,2,
Ms. Novak,biology; chemistry,B; C,2,
Prof. Adams,chemistry; physics,all,2,
