Equilibrium         within 0.001 W/m2 at every edge
Incoming            340.000 W/m2
Outgoing            340.000 W/m2
Surface             268.520 K
Top of convection   387.500 hPa
Convecting regions  387.500 to 985.500 hPa

Layers
layer  pressure  temperature       label     vapor  solar  infrared
            hPa            K                 kg/kg  K/day     K/day
    1    80.000      203.455   radiative  3.000e-6  0.001    -0.001
    2   273.750      210.472   radiative  7.546e-6  0.001    -0.001
    3   537.500      239.269  convective  1.918e-4  0.034    -1.417
    4   836.500      260.275  convective  1.193e-3  0.205    -2.040

Energy flows at the edges, in W/m2
pressure    solar   solar  infrared  infrared  convective    net
     hPa     down      up      down        up          up   down
   0.000  340.000  98.339     0.000   241.661       0.000  0.000
 160.000  339.992  98.341     1.439   243.090       0.000  0.000
 387.500  339.962  98.347     7.861   249.476       0.000  0.000
 687.500  338.971  98.561    84.401   275.658      49.153  0.000
 985.500  333.098  99.929   175.583   294.794     113.957  0.000

Response to co2 x 2
Forcing             +5.883 W/m2 at the top, +7.212 at the top of convection
Surface warming     +2.771 K
Equilibrium         within 0.001 W/m2 at every edge
Incoming            340.000 W/m2
Outgoing            340.000 W/m2
Surface             271.291 K
Top of convection   160.000 hPa
Convecting regions  160.000 to 985.500 hPa

Layers after the change
layer  pressure  temperature       label  warming
            hPa            K                    K
    1    80.000      198.820   radiative   -4.635
    2   273.750      212.616  convective   +2.144
    3   537.500      241.738  convective   +2.469
    4   836.500      262.961  convective   +2.686
