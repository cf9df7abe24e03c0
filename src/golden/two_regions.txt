Equilibrium         within 0.001 W/m2 at every edge
Incoming            300.000 W/m2
Outgoing            300.000 W/m2
Surface             365.888 K
Top of convection   500.000 hPa
Convecting regions  0.000 to 300.000 hPa, 500.000 to 1000.000 hPa

Layers
layer  pressure  temperature       label  vapor   solar  infrared
            hPa            K              kg/kg   K/day     K/day
    1    50.000      261.173  convective      0   0.000    -6.698
    2   150.000      297.023  convective      0   0.000    -5.151
    3   250.000      315.329  convective      0  12.486    -0.637
    4   400.000      330.709   radiative      0   0.000     0.000
    5   600.000      344.646  convective      0   0.000    -0.824
    6   775.000      355.130  convective      0   0.000    -1.335
    7   925.000      362.563  convective      0   0.000    -2.355

Energy flows at the edges, in W/m2
pressure    solar   solar  infrared  infrared  convective    net
     hPa     down      up      down        up          up   down
   0.000  300.000  30.017     0.000   269.983       0.000  0.000
 100.000  300.000  30.017   254.897   445.511      79.369  0.000
 200.000  300.000  30.017   435.024   564.605     140.401  0.000
 300.000  152.539  30.508   556.364   678.395       0.000  0.000
 500.000  152.539  30.508   678.116   800.147       0.000  0.000
 700.000  152.539  30.508   799.890   902.390      19.531  0.000
 850.000  152.539  30.508   901.268   980.045      43.253  0.000
1000.000  152.539  30.508   979.329  1016.253      85.107  0.000
