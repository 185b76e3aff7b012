study,sleep,games,passed
-0.26,0.51,-0.23,1
-0.32,-0.23,0.26,0
1.04,0.25,0.39,1
0.19,0.24,-0.46,1
-1.69,-1.74,-0.89,0
-0.47,1.89,0.57,1
0.31,0.39,-0.66,1
1.72,-1.24,-0.70,1
-0.34,-0.11,0.63,0
0.25,-0.78,0.38,0
-0.81,0.24,0.43,0
-1.49,-1.09,-0.55,0
-0.11,-0.82,0.50,0
-0.06,0.03,-0.57,1
1.44,0.36,0.12,1
-1.30,-0.60,1.42,0
-0.97,-0.53,1.29,0
-2.03,-0.18,-0.30,0
-1.90,-2.52,0.36,0
-0.74,-0.10,-0.19,0
0.25,0.43,1.59,1
0.62,0.01,1.00,0
0.96,0.53,-1.97,1
-0.63,0.53,-0.61,1
-1.31,1.61,0.55,0
-0.15,0.08,0.72,0
-0.66,-0.41,1.04,0
0.03,-2.26,-1.00,0
-1.38,-0.13,-0.15,0
-0.30,0.38,-2.00,1
-0.79,0.63,1.13,1
0.86,0.62,0.28,1
-0.18,0.28,0.57,1
0.00,-0.15,0.17,0
-0.43,-0.37,-0.01,0
0.92,1.39,1.36,0
-1.12,0.24,0.40,0
0.24,-0.17,1.87,0
2.43,0.36,-0.55,1
-0.10,1.21,0.21,0
1.01,-1.17,-0.07,1
0.95,0.17,-1.22,1
-0.34,0.62,1.09,0
-2.68,0.64,-1.73,0
0.18,1.19,-0.15,1
0.19,-0.14,0.76,0
1.05,-0.29,2.75,0
-1.15,-0.47,0.53,0
0.22,0.64,-1.53,1
-1.51,-1.44,0.19,0
1.27,0.75,1.47,1
-0.94,-0.62,0.09,0
-0.89,1.56,0.99,0
-0.18,1.52,-0.53,1
0.40,0.41,1.50,1
-1.02,1.30,-2.48,1
-0.74,1.02,0.12,0
0.12,-0.72,-0.99,0
-1.85,0.82,0.32,0
-0.61,-0.20,0.71,0
