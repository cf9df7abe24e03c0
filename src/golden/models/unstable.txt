Equilibrium         within 0.001 W/m2 at every edge
Incoming            320.000 W/m2
Outgoing            320.000 W/m2
Surface             286.660 K
Top of convection   500.000 hPa
Convecting regions  500.000 to 1000.000 hPa

Layers
layer  pressure  temperature       label  vapor  solar  infrared
            hPa            K              kg/kg  K/day     K/day
    1   100.000      222.958   radiative      0  0.000     0.000
    2   350.000      240.617   radiative      0  0.000     0.000
    3   750.000      271.392  convective      0  0.000    -1.276

Energy flows at the edges, in W/m2
pressure    solar   solar  infrared  infrared  convective    net
     hPa     down      up      down        up          up   down
   0.000  320.000  80.000     0.000   240.000       0.000  0.000
 200.000  320.000  80.000    40.242   280.242       0.000  0.000
 500.000  320.000  80.000    99.903   339.903       0.000  0.000
1000.000  320.000  80.000   218.509   382.894      75.615  0.000

Comparison with the model
Verdict            differs
Worst temperature  -4.617 K at layer 2 (limit 1)
Worst flux         +4.578 W/m2 in infrared up at 500.000 hPa (limit 1)
Model's surface    288.000 K, difference +1.340 K

The model's layers
layer  pressure  temperature  difference  unstable  vapor  solar  infrared
            hPa            K           K         K  kg/kg  K/day     K/day
    1   100.000      224.000      +1.042     0.000      0  0.000    -0.136
    2   350.000      236.000      -4.617     0.000      0  0.000     0.321
    3   750.000      270.000      -1.392     2.661      0  0.000    -1.136

Radiation at the model's temperatures, in W/m2
pressure    solar   solar  infrared  infrared     net
     hPa     down      up      down        up    down
   0.000  320.000  80.000     0.000   236.528   3.472
 200.000  320.000  80.000    41.000   274.308   6.692
 500.000  320.000  80.000    94.715   339.422  -4.707
1000.000  320.000  80.000   212.708   390.105  62.603

The model's flux differences, in W/m2
pressure  infrared  infrared
     hPa      down        up
   0.000     0.000    +2.472
 200.000     0.000    +4.192
 500.000    +0.285    +4.578
1000.000    +0.292    -0.105
