Equilibrium         within 104 W/m2 at every edge
Incoming            102.000 W/m2
Outgoing            103.000 W/m2
Surface             101.000 K
Top of convection   100.000 hPa
Convecting regions  105.000 to 106.000 hPa, 107.000 to 108.000 hPa

Layers
layer  pressure  temperature       label    vapor    solar  infrared
            hPa            K                kg/kg    K/day     K/day
    1   109.000      110.000  convective  1.110e2  112.000   113.000

Energy flows at the edges, in W/m2
pressure    solar    solar  infrared  infrared  convective      net
     hPa     down       up      down        up          up     down
 114.000  115.000  116.000   117.000   118.000     119.000  120.000

Response to ch4 x 301
Forcing             +302.000 W/m2 at the top, -303.000 at the top of convection
Surface warming     +304.000 K
Equilibrium         within 204 W/m2 at every edge
Incoming            202.000 W/m2
Outgoing            203.000 W/m2
Surface             201.000 K
Top of convection   none rises from the surface
Convecting regions  205.000 to 206.000 hPa, 207.000 to 208.000 hPa

Layers after the change
layer  pressure  temperature      label   warming
            hPa            K                    K
    1   209.000      210.000  radiative  -305.000
