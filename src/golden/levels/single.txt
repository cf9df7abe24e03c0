Equilibrium         within 0.001 W/m2 at every edge
Incoming            320.000 W/m2
Outgoing            320.000 W/m2
Surface             282.575 K
Top of convection   0.000 hPa
Convecting regions  0.000 to 1013.250 hPa

Layers
layer  pressure  temperature       label  vapor  solar  infrared
            hPa            K              kg/kg  K/day     K/day
    1   506.625      247.663  convective      0  0.000    -0.445

Energy flows at the edges, in W/m2
pressure    solar   solar  infrared  infrared  convective    net
     hPa     down      up      down        up          up   down
   0.000  320.000  80.000     0.000   240.000       0.000  0.000
1013.250  320.000  80.000   174.947   361.534      53.414  0.000
