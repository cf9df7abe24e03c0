Equilibrium  within 0.001 W/m2 at every edge
Incoming     320.000 W/m2
Outgoing     320.000 W/m2
Surface      295.407 K

Layers
layer  pressure  temperature  solar  infrared
            hPa            K  K/day     K/day
    1   250.000      233.289  0.000     0.000
    2   750.000      261.180  0.000     0.000

Energy flows at the edges, in W/m2
pressure    solar   solar  infrared  infrared    net
     hPa     down      up      down        up   down
   0.000  320.000  80.000     0.000   240.000  0.000
 500.000  320.000  80.000    95.906   335.906  0.000
1000.000  320.000  80.000   191.812   431.812  0.000
