Equilibrium         within 0.001 W/m2 at every edge
Incoming            100.000 W/m2
Outgoing            100.000 W/m2
Surface             107.061 K
Top of convection   none rises from the surface
Convecting regions  none

Layers
layer  pressure  temperature      label  vapor   solar  infrared
            hPa            K             kg/kg   K/day     K/day
    1    25.000      315.027  radiative      0  10.790   -10.790
    2    75.000      327.050  radiative      0   3.892    -3.892
    3   125.000      329.127  radiative      0   1.404    -1.404
    4   175.000      328.105  radiative      0   0.506    -0.506
    5   225.000      325.915  radiative      0   0.183    -0.183
    6   275.000      323.204  radiative      0   0.066    -0.066
    7   325.000      320.197  radiative      0   0.024    -0.024
    8   375.000      316.963  radiative      0   0.009    -0.009
    9   425.000      313.510  radiative      0   0.003    -0.003
   10   475.000      309.820  radiative      0   0.001    -0.001
   11   525.000      305.859  radiative      0   0.000     0.000
   12   575.000      301.580  radiative      0   0.000     0.000
   13   625.000      296.915  radiative      0   0.000     0.000
   14   675.000      291.775  radiative      0   0.000     0.000
   15   725.000      286.031  radiative      0   0.000     0.000
   16   775.000      279.485  radiative      0   0.000     0.000
   17   825.000      271.822  radiative      0   0.000     0.000
   18   875.000      262.472  radiative      0   0.000     0.000
   19   925.000      250.222  radiative      0   0.000     0.000
   20   975.000      231.496  radiative      0   0.000     0.000

Energy flows at the edges, in W/m2
pressure    solar  solar  infrared  infrared  convective    net
     hPa     down     up      down        up          up   down
   0.000  100.000  0.000     0.000   100.000       0.000  0.000
  50.000   36.070  0.000    92.525   128.595       0.000  0.000
 100.000   13.010  0.000   121.138   134.148       0.000  0.000
 150.000    4.693  0.000   126.698   131.391       0.000  0.000
 200.000    1.693  0.000   123.943   125.636       0.000  0.000
 250.000    0.611  0.000   118.189   118.800       0.000  0.000
 300.000    0.220  0.000   111.353   111.574       0.000  0.000
 350.000    0.079  0.000   104.127   104.207       0.000  0.000
 400.000    0.029  0.000    96.760    96.789       0.000  0.000
 450.000    0.010  0.000    89.343    89.353       0.000  0.000
 500.000    0.004  0.000    81.907    81.911       0.000  0.000
 550.000    0.001  0.000    74.464    74.466       0.000  0.000
 600.000    0.000  0.000    67.019    67.020       0.000  0.000
 650.000    0.000  0.000    59.574    59.574       0.000  0.000
 700.000    0.000  0.000    52.127    52.127       0.000  0.000
 750.000    0.000  0.000    44.681    44.681       0.000  0.000
 800.000    0.000  0.000    37.235    37.235       0.000  0.000
 850.000    0.000  0.000    29.789    29.789       0.000  0.000
 900.000    0.000  0.000    22.342    22.342       0.000  0.000
 950.000    0.000  0.000    14.896    14.896       0.000  0.000
1000.000    0.000  0.000     7.450     7.450       0.000  0.000
