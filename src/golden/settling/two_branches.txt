Equilibrium         within 0.001 W/m2 at every edge
Incoming            309.000 W/m2
Outgoing            309.000 W/m2
Surface             343.512 K
Top of convection   527.000 hPa
Convecting regions  527.000 to 1013.250 hPa

Layers
layer  pressure  temperature       label     vapor  solar  infrared
            hPa            K                 kg/kg  K/day     K/day
    1   263.550      266.829   radiative  4.429e-3  0.144    -0.144
    2   654.000      316.058  convective  6.058e-2  1.269    -5.138
    3   852.500      332.406  convective  4.404e-2  0.515    -3.293
    4   968.625      340.581  convective  1.039e-1  0.822    -4.166

Energy flows at the edges, in W/m2
pressure    solar   solar  infrared  infrared  convective    net
     hPa     down      up      down        up          up   down
   0.100  309.000  18.915     0.000   290.085       0.000  0.000
 527.000  300.062  18.944   284.703   565.822       0.000  0.000
 781.000  262.117  19.195   565.822   692.286     116.457  0.000
 924.000  253.542  19.339   692.285   762.943     163.544  0.000
1013.250  245.121  19.610   762.943   789.548     198.907  0.000

Response to co2 x 0.5
Forcing             -0.505 W/m2 at the top, -0.522 at the top of convection
Surface warming     -0.193 K
Equilibrium         within 0.001 W/m2 at every edge
Incoming            309.000 W/m2
Outgoing            309.000 W/m2
Surface             343.319 K
Top of convection   527.000 hPa
Convecting regions  527.000 to 1013.250 hPa

Layers after the change
layer  pressure  temperature       label  warming
            hPa            K                    K
    1   263.550      266.672   radiative   -0.157
    2   654.000      315.881  convective   -0.177
    3   852.500      332.219  convective   -0.187
    4   968.625      340.390  convective   -0.191
