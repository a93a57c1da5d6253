ms,breath,turn,nod
0,0,0,0
300,75,0,0
420,0,0,0
900,0,0,70
1000,0,0,0
1200,100,0,0
1210,0,0,0
1400,0,-60,0
1950,80,-60,0
2040,0,-55,0
2160,70,-60,0
2300,0,-60,0
2700,0,0,0
3000,80,0,0
3120,0,0,0
3600,0,0,-70
3700,0,0,0
4000,-70,0,0
5200,0,0,0
5500,75,0,0
5600,0,0,0
6000,0,65,0
7400,0,0,0
7700,80,0,0
7800,0,0,0
8680,80,0,0
8780,0,0,0
9600,-70,0,0
10400,0,0,0
