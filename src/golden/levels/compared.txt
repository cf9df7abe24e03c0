Equilibrium         within 0.001 W/m2 at every edge
Incoming            320.000 W/m2
Outgoing            320.000 W/m2
Surface             287.549 K
Top of convection   300.000 hPa
Convecting regions  300.000 to 1000.000 hPa

Layers
layer  pressure  temperature       label  vapor  solar  infrared
            hPa            K              kg/kg  K/day     K/day
    1   150.000      226.724   radiative      0  0.000     0.000
    2   475.000      249.575  convective      0  0.000    -0.175
    3   825.000      277.215  convective      0  0.000    -1.625

Energy flows at the edges, in W/m2
pressure    solar   solar  infrared  infrared  convective    net
     hPa     down      up      down        up          up   down
   0.000  320.000  80.000     0.000   240.000       0.000  0.000
 300.000  320.000  80.000    59.662   299.662       0.000  0.000
 650.000  320.000  80.000   131.336   364.065       7.272  0.000
1000.000  320.000  80.000   222.323   387.666      74.657  0.000

Comparison with the model
Verdict            differs
Worst temperature  -3.575 K at layer 2 (limit 1)
Worst flux         +7.891 W/m2 in infrared up at 0.000 hPa (limit 1)
Model's surface    287.000 K, difference -0.549 K

The model's layers
layer  pressure  temperature  difference  unstable  vapor  solar  infrared
            hPa            K           K         K  kg/kg  K/day     K/day
    1   150.000      226.000      -0.724     0.000      0  0.000    -0.071
    2   475.000      246.000      -3.575     0.681      0  0.000    -0.009
    3   825.000      274.000      -3.215     2.686      0  0.000    -1.391

Radiation at the model's temperatures, in W/m2
pressure    solar   solar  infrared  infrared     net
     hPa     down      up      down        up    down
   0.000  320.000  80.000     0.000   233.109   6.891
 300.000  320.000  80.000    58.903   289.471   9.432
 650.000  320.000  80.000   125.402   355.609   9.793
1000.000  320.000  80.000   212.217   384.715  67.502

The model's flux differences, in W/m2
pressure  infrared
     hPa        up
   0.000    +7.891
 300.000    +5.529
 650.000    -5.609
1000.000    -0.715
