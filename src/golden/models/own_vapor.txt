Equilibrium         within 0.001 W/m2 at every edge
Incoming            340.000 W/m2
Outgoing            340.000 W/m2
Surface             271.095 K
Top of convection   600.000 hPa
Convecting regions  600.000 to 1000.000 hPa

Layers
layer  pressure  temperature       label     vapor  solar  infrared
            hPa            K                 kg/kg  K/day     K/day
    1   100.000      196.045   radiative  3.000e-6  0.001    -0.001
    2   400.000      221.529   radiative  2.800e-5  0.005    -0.005
    3   800.000      258.511  convective  9.275e-4  0.161    -2.318

Energy flows at the edges, in W/m2
pressure    solar    solar  infrared  infrared  convective    net
     hPa     down       up      down        up          up   down
   0.000  340.000   98.605     0.000   241.395       0.000  0.000
 200.000  339.990   98.607     8.414   249.796       0.000  0.000
 600.000  339.796   98.649    34.496   275.643       0.000  0.000
1000.000  333.616  100.085   174.974   306.267     102.238  0.000

Comparison with the model
Verdict            differs
Worst temperature  +3.489 K at layer 3 (limit 5)
Worst flux         +15.290 W/m2 in infrared up at 200.000 hPa (limit 0.5)
Model's surface    273.000 K, difference +1.905 K

The model's layers
layer  pressure  temperature  difference  unstable     vapor  solar  infrared
            hPa            K           K         K     kg/kg  K/day     K/day
    1   100.000      194.000      -2.045     0.000         0  0.000     0.052
    2   400.000      223.000      +1.471     0.000  1.000e-4  0.017    -0.207
    3   800.000      262.000      +3.489     0.000  2.000e-3  0.325    -2.001

Radiation at the model's temperatures, in W/m2
pressure    solar   solar  infrared  infrared     net
     hPa     down      up      down        up    down
   0.000  340.000  95.138     0.000   234.129  10.733
 200.000  340.000  95.138     7.443   242.810   9.496
 600.000  339.309  95.264    61.484   287.042  18.488
1000.000  326.617  97.985   184.244   314.965  97.911

The model's flux differences, in W/m2
pressure  infrared
     hPa        up
   0.000   +14.671
 200.000   +15.290
 600.000    +0.158
1000.000    +0.035
