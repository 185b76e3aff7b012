study,sleep,games,passed
-0.06,1.04,1.49,0
1.61,-1.28,0.34,1
-1.96,1.07,-1.23,0
-0.01,1.07,0.13,1
1.79,0.04,0.53,1
1.00,-0.83,-0.31,1
-1.65,-0.60,1.01,0
0.79,-0.29,1.70,0
-1.56,-0.64,0.92,0
-0.57,-1.20,-0.04,0
