Equilibrium         within 0.001 W/m2 at every edge
Incoming            340.000 W/m2
Outgoing            340.000 W/m2
Surface             271.095 K
Top of convection   600.000 hPa
Convecting regions  600.000 to 1000.000 hPa

Layers
layer  pressure  temperature       label     vapor  solar  infrared
            hPa            K                 kg/kg  K/day     K/day
    1   100.000      196.045   radiative  3.000e-6  0.001    -0.001
    2   400.000      221.529   radiative  2.800e-5  0.005    -0.005
    3   800.000      258.511  convective  9.275e-4  0.161    -2.318

Energy flows at the edges, in W/m2
pressure    solar    solar  infrared  infrared  convective    net
     hPa     down       up      down        up          up   down
   0.000  340.000   98.605     0.000   241.395       0.000  0.000
 200.000  339.990   98.607     8.414   249.796       0.000  0.000
 600.000  339.796   98.649    34.496   275.643       0.000  0.000
1000.000  333.616  100.085   174.974   306.267     102.238  0.000

Response to co2 x 2
Forcing             +3.115 W/m2 at the top, +2.553 at the top of convection
Surface warming     +1.574 K
Equilibrium         within 0.001 W/m2 at every edge
Incoming            340.000 W/m2
Outgoing            340.000 W/m2
Surface             272.670 K
Top of convection   600.000 hPa
Convecting regions  600.000 to 1000.000 hPa

Layers after the change
layer  pressure  temperature       label  warming
            hPa            K                    K
    1   100.000      193.627   radiative   -2.418
    2   400.000      223.439   radiative   +1.910
    3   800.000      260.359  convective   +1.848

Comparison with the model
Verdict            agrees
Worst temperature  +3.489 K at layer 3 (limit 5)
Worst flux         -0.304 W/m2 in infrared down at 1000.000 hPa (limit 0.5)
Model's surface    273.000 K, difference +1.905 K

The model's layers
layer  pressure  temperature  difference  unstable     vapor  solar  infrared
            hPa            K           K         K     kg/kg  K/day     K/day
    1   100.000      194.000      -2.045     0.000  3.000e-6  0.001     0.058
    2   400.000      223.000      +1.471     0.000  3.291e-5  0.006    -0.010
    3   800.000      262.000      +3.489     0.000  1.226e-3  0.209    -2.502

Radiation at the model's temperatures, in W/m2
pressure    solar   solar  infrared  infrared      net
     hPa     down      up      down        up     down
   0.000  340.000  97.625     0.000   248.761   -6.386
 200.000  339.990  97.627     7.997   258.139   -7.780
 600.000  339.762  97.674    37.500   287.174   -7.586
1000.000  331.692  99.508   183.904   314.965  101.123

The model's flux differences, in W/m2
pressure   solar   solar  infrared  infrared
     hPa    down      up      down        up
   0.000   0.000  -0.025     0.000    +0.039
 200.000  +0.010  -0.027    +0.003    -0.039
 600.000  +0.038  +0.026     0.000    +0.026
1000.000  +0.008  -0.008    -0.304    +0.035
