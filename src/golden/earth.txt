Equilibrium         within 0.001 W/m2 at every edge
Incoming            340.000 W/m2
Outgoing            340.000 W/m2
Surface             286.291 K
Top of convection   200.000 hPa
Convecting regions  200.000 to 1000.000 hPa

Layers
layer  pressure  temperature       label     vapor  solar  infrared
            hPa            K                 kg/kg  K/day     K/day
    1     2.500      231.940   radiative  3.000e-6  1.910    -1.910
    2    10.000      230.188   radiative  3.000e-6  1.936    -1.936
    3    22.500      223.542   radiative  3.000e-6  0.706    -0.706
    4    45.000      222.197   radiative  3.000e-6  0.197    -0.197
    5    80.000      219.204   radiative  1.800e-5  0.055    -0.055
    6   125.000      215.844   radiative  1.255e-5  0.021    -0.021
    7   175.000      214.567   radiative  1.158e-5  0.012    -0.012
    8   237.500      217.783  convective  1.755e-5  0.009    -0.147
    9   312.500      229.456  convective  6.399e-5  0.026    -1.565
   10   400.000      240.490  convective  1.927e-4  0.075    -2.232
   11   500.000      250.920  convective  4.983e-4  0.189    -1.555
   12   600.000      259.776  convective  1.050e-3  0.384    -2.052
   13   700.000      267.508  convective  1.896e-3  0.649    -1.861
   14   800.000      274.391  convective  3.177e-3  0.973    -1.244
   15   887.500      279.863  convective  4.701e-3  1.253    -1.020
   16   962.500      284.216  convective  6.353e-3  1.447    -1.640

Energy flows at the edges, in W/m2
pressure    solar   solar  infrared  infrared  convective    net
     hPa     down      up      down        up          up   down
   0.000  340.000  78.162     0.000   261.838       0.000  0.000
   5.000  338.870  78.164     1.688   262.394       0.000  0.000
  15.000  336.585  78.172     5.767   264.179       0.000  0.000
  30.000  335.344  78.186     9.352   266.510       0.000  0.000
  60.000  334.668  78.209    12.259   268.718       0.000  0.000
 100.000  334.427  78.228    13.689   269.888       0.000  0.000
 150.000  334.317  78.240    14.984   271.061       0.000  0.000
 200.000  334.255  78.247    16.930   272.938       0.000  0.000
 275.000  334.180  78.253    22.864   277.562       1.230  0.000
 350.000  333.965  78.266    43.408   284.196      14.910  0.000
 450.000  333.126  78.318    81.684   296.021      40.472  0.000
 550.000  331.012  78.448   114.671   310.585      56.650  0.000
 650.000  326.742  78.731   155.791   327.386      76.416  0.000
 750.000  319.594  79.273   195.612   345.150      90.783  0.000
 850.000  309.069  80.281   226.557   361.357      93.988  0.000
 925.000  299.221  81.571   248.734   374.469      91.916  0.000
1000.000  288.439  83.647   269.764   380.926      93.630  0.000

Response to co2 x 2
Forcing             +2.991 W/m2 at the top, +4.761 at the top of convection
Surface warming     +2.316 K
Equilibrium         within 0.001 W/m2 at every edge
Incoming            340.000 W/m2
Outgoing            340.000 W/m2
Surface             288.607 K
Top of convection   200.000 hPa
Convecting regions  200.000 to 1000.000 hPa

Layers after the change
layer  pressure  temperature       label  warming
            hPa            K                    K
    1     2.500      219.654   radiative  -12.286
    2    10.000      224.075   radiative   -6.113
    3    22.500      225.413   radiative   +1.872
    4    45.000      226.264   radiative   +4.067
    5    80.000      220.764   radiative   +1.560
    6   125.000      215.715   radiative   -0.129
    7   175.000      214.680   radiative   +0.113
    8   237.500      219.545  convective   +1.762
    9   312.500      231.313  convective   +1.857
   10   400.000      242.436  convective   +1.946
   11   500.000      252.950  convective   +2.030
   12   600.000      261.878  convective   +2.102
   13   700.000      269.672  convective   +2.164
   14   800.000      276.611  convective   +2.220
   15   887.500      282.128  convective   +2.264
   16   962.500      286.516  convective   +2.300
