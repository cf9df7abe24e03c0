Equilibrium         within 0.001 W/m2 at every edge
Incoming            320.000 W/m2
Outgoing            320.000 W/m2
Surface             286.660 K
Top of convection   500.000 hPa
Convecting regions  500.000 to 1000.000 hPa

Layers
layer  pressure  temperature       label  vapor  solar  infrared
            hPa            K              kg/kg  K/day     K/day
    1   100.000      222.958   radiative      0  0.000     0.000
    2   350.000      240.617   radiative      0  0.000     0.000
    3   750.000      271.392  convective      0  0.000    -1.276

Energy flows at the edges, in W/m2
pressure    solar   solar  infrared  infrared  convective    net
     hPa     down      up      down        up          up   down
   0.000  320.000  80.000     0.000   240.000       0.000  0.000
 200.000  320.000  80.000    40.242   280.242       0.000  0.000
 500.000  320.000  80.000    99.903   339.903       0.000  0.000
1000.000  320.000  80.000   218.509   382.894      75.615  0.000

Comparison with the model
Verdict            agrees
Worst temperature  -0.117 K at layer 2 (limit 1)
Worst flux         -1.000 W/m2 in solar down at 200.000 hPa (limit 1)
Model's surface    286.700 K, difference +0.040 K

The model's layers
layer  pressure  temperature  difference  unstable  vapor  solar  infrared
            hPa            K           K         K  kg/kg  K/day     K/day
    1   100.000      223.000      +0.042     0.000      0  0.000    -0.002
    2   350.000      240.500      -0.117     0.000      0  0.000     0.013
    3   750.000      271.500      +0.108     0.000      0  0.000    -1.285

Radiation at the model's temperatures, in W/m2
pressure    solar   solar  infrared  infrared     net
     hPa     down      up      down        up    down
   0.000  320.000  80.000     0.000   240.085  -0.085
 200.000  320.000  80.000    40.272   280.319  -0.047
 500.000  320.000  80.000    99.774   340.277  -0.502
1000.000  320.000  80.000   218.734   383.109  75.625

The model's flux differences, in W/m2
pressure   solar   solar
     hPa    down      up
   0.000   0.000   0.000
 200.000  -1.000  +1.000
 500.000  +1.000  -1.000
1000.000   0.000   0.000
