Equilibrium         within 0.001 W/m2 at every edge
Incoming            340.000 W/m2
Outgoing            340.000 W/m2
Surface             255.145 K
Top of convection   none rises from the surface
Convecting regions  none

Layers
layer  pressure  temperature      label     vapor  solar  infrared
            hPa            K                kg/kg  K/day     K/day
    1     0.500      293.720  radiative   1.000e0  0.118    -0.118
    2     5.500      258.936  radiative  1.251e-1  0.116    -0.116
    3    55.000      258.938  radiative  1.171e-2  0.106    -0.106
    4   550.000      250.601  radiative  5.800e-4  0.046    -0.046

Energy flows at the edges, in W/m2
pressure    solar    solar  infrared  infrared  convective    net
     hPa     down       up      down        up          up   down
   0.000  340.000  100.009     0.000   239.991       0.000  0.000
   1.000  339.986  100.009     0.012   239.989       0.000  0.000
  10.000  339.863  100.010     0.132   239.986       0.000  0.000
 100.000  338.745  100.018     1.222   239.949       0.000  0.000
1000.000  334.085  100.225     6.444   240.303       0.000  0.000

Response to haze x 0.5
Forcing             -0.267 W/m2 at the top
Surface warming     -0.017 K
Equilibrium         within 0.001 W/m2 at every edge
Incoming            340.000 W/m2
Outgoing            340.000 W/m2
Surface             255.128 K
Top of convection   none rises from the surface
Convecting regions  none

Layers after the change
layer  pressure  temperature      label  warming
            hPa            K                   K
    1     0.500      248.654  radiative  -45.065
    2     5.500      252.227  radiative   -6.710
    3    55.000      252.225  radiative   -6.713
    4   550.000      248.019  radiative   -2.582
