Equilibrium         within 0.001 W/m2 at every edge
Incoming            320.000 W/m2
Outgoing            320.000 W/m2
Surface             296.088 K
Top of convection   none rises from the surface
Convecting regions  none

Layers
layer  pressure  temperature      label  vapor  solar  infrared
            hPa            K             kg/kg  K/day     K/day
    1   100.000      222.958  radiative      0  0.000     0.000
    2   350.000      240.617  radiative      0  0.000     0.000
    3   750.000      262.164  radiative      0  0.000     0.000

Energy flows at the edges, in W/m2
pressure    solar   solar  infrared  infrared  convective    net
     hPa     down      up      down        up          up   down
   0.000  320.000  80.000     0.000   240.000       0.000  0.000
 200.000  320.000  80.000    40.242   280.242       0.000  0.000
 500.000  320.000  80.000    99.903   339.903       0.000  0.000
1000.000  320.000  80.000   195.809   435.809       0.000  0.000

Comparison with the model
Verdict            differs
Worst temperature  +103.912 K at the surface (limit 1)
Worst flux         none given
Model's surface    400.000 K, difference +103.912 K

The model's layers
layer  pressure  temperature  difference  unstable  vapor  solar  infrared
            hPa            K           K         K  kg/kg  K/day     K/day
    1   100.000      220.000      -2.958     0.000      0  0.000     3.010
    2   350.000      230.000     -10.617     0.000      0  0.000     5.264
    3   750.000      250.000     -12.164     0.000      0  0.000    10.551

Radiation at the model's temperatures, in W/m2
pressure    solar   solar  infrared  infrared        net
     hPa     down      up      down        up       down
   0.000  320.000  80.000     0.000   404.566   -164.566
 200.000  320.000  80.000    38.149   514.050   -235.901
 500.000  320.000  80.000    86.143   749.184   -423.041
1000.000  320.000  80.000   163.435  1451.616  -1048.181
