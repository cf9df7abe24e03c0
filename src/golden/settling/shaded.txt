Equilibrium         within 0.001 W/m2 at every edge
Incoming            338.000 W/m2
Outgoing            338.000 W/m2
Surface             290.555 K
Top of convection   none rises from the surface
Convecting regions  none

Layers
layer  pressure  temperature      label     vapor  solar  infrared
            hPa            K                kg/kg  K/day     K/day
    1   250.000      264.242  radiative  7.827e-3  2.339    -2.339
    2   750.000      154.658  radiative  1.269e-9  0.000     0.000

Energy flows at the edges, in W/m2
pressure    solar   solar  infrared  infrared  convective    net
     hPa     down      up      down        up          up   down
   0.000  338.000  59.826     0.000   278.174       0.000  0.000
 500.000  199.420  59.826   264.536   404.130       0.000  0.000
1000.000  199.420  59.826   264.542   404.136       0.000  0.000
