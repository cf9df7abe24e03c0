Equilibrium         within 0.001 W/m2 at every edge
Incoming            320.000 W/m2
Outgoing            320.000 W/m2
Surface             286.660 K
Top of convection   500.000 hPa
Convecting regions  500.000 to 1000.000 hPa

Layers
layer  pressure  temperature       label  vapor  solar  infrared
            hPa            K              kg/kg  K/day     K/day
    1   100.000      222.958   radiative      0  0.000     0.000
    2   350.000      240.617   radiative      0  0.000     0.000
    3   750.000      271.392  convective      0  0.000    -1.276

Energy flows at the edges, in W/m2
pressure    solar   solar  infrared  infrared  convective    net
     hPa     down      up      down        up          up   down
   0.000  320.000  80.000     0.000   240.000       0.000  0.000
 200.000  320.000  80.000    40.242   280.242       0.000  0.000
 500.000  320.000  80.000    99.903   339.903       0.000  0.000
1000.000  320.000  80.000   218.509   382.894      75.615  0.000

Comparison with the model
Verdict            agrees
Worst temperature  -0.617 K at layer 2 (limit 1)
Worst flux         none given
Model's surface    286.500 K, difference -0.160 K

The model's layers
layer  pressure  temperature  difference  unstable  vapor  solar  infrared
            hPa            K           K         K  kg/kg  K/day     K/day
    1   100.000      223.500      +0.542     0.000      0  0.000    -0.043
    2   350.000      240.000      -0.617     0.000      0  0.000     0.047
    3   750.000      271.500      +0.108     0.000      0  0.000    -1.299

Radiation at the model's temperatures, in W/m2
pressure    solar   solar  infrared  infrared     net
     hPa     down      up      down        up    down
   0.000  320.000  80.000     0.000   239.805   0.195
 200.000  320.000  80.000    40.635   279.417   1.218
 500.000  320.000  80.000    99.366   339.818  -0.452
1000.000  320.000  80.000   218.559   382.041  76.518
