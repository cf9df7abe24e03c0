Equilibrium         within 0.001 W/m2 at every edge
Incoming            320.000 W/m2
Outgoing            320.000 W/m2
Surface             291.642 K
Top of convection   500.000 hPa
Convecting regions  500.000 to 1000.000 hPa

Layers
layer  pressure  temperature       label     vapor  solar  infrared
            hPa            K                 kg/kg  K/day     K/day
    1  2.000e-3      214.483   radiative         0  0.000     0.000
    2  1.000e-2      214.484   radiative  4.196e-1  0.000     0.000
    3   100.008      222.959   radiative  4.368e-6  0.000     0.000
    4   350.000      240.665   radiative  1.493e-4  0.000     0.000
    5   750.000      268.615  convective  1.452e-3  0.000    -0.822

Energy flows at the edges, in W/m2
pressure    solar   solar  infrared  infrared  convective    net
     hPa     down      up      down        up          up   down
   0.000  320.000  80.000     0.000   240.000       0.000  0.000
4.000e-3  320.000  80.000     0.001   240.001       0.000  0.000
1.600e-2  320.000  80.000     0.003   240.003       0.000  0.000
 200.000  320.000  80.000    40.244   280.244       0.000  0.000
 500.000  320.000  80.000   100.204   340.204       0.000  0.000
1000.000  320.000  80.000   218.924   410.217      48.707  0.000

Response to h2o x 2.5
Forcing             +2.737 W/m2 at the top, +6.179 at the top of convection
Surface warming     +1.585 K
Equilibrium         within 0.001 W/m2 at every edge
Incoming            320.000 W/m2
Outgoing            320.000 W/m2
Surface             293.227 K
Top of convection   500.000 hPa
Convecting regions  500.000 to 1000.000 hPa

Layers after the change
layer  pressure  temperature       label  warming
            hPa            K                    K
    1  2.000e-3      214.483   radiative    0.000
    2  1.000e-2      214.484   radiative    0.000
    3   100.008      222.959   radiative   +0.001
    4   350.000      240.738   radiative   +0.072
    5   750.000      270.075  convective   +1.460
