Equilibrium         within 0.001 W/m2 at every edge
Incoming            340.000 W/m2
Outgoing            340.000 W/m2
Surface             294.734 K
Top of convection   200.000 hPa
Convecting regions  200.000 to 1000.000 hPa

Layers
layer  pressure  temperature       label     vapor    solar  infrared
            hPa            K                 kg/kg    K/day     K/day
    1  5.000e-2      268.066   radiative   1.000e0  361.372  -361.372
    2     0.550      258.918   radiative   1.000e0  284.503  -284.503
    3     3.000      231.245   radiative  1.758e-2    5.818    -5.818
    4    10.000      224.502   radiative  2.585e-3    2.545    -2.545
    5    22.500      219.209   radiative  6.407e-4    0.861    -0.861
    6    45.000      217.307   radiative  2.580e-4    0.256    -0.256
    7    80.000      216.454   radiative  1.315e-4    0.077    -0.077
    8   125.000      216.593   radiative  8.553e-5    0.034    -0.034
    9   175.000      218.727   radiative  7.798e-5    0.024    -0.024
   10   237.500      224.206  convective  1.053e-4    0.025    -0.126
   11   312.500      236.223  convective  2.737e-4    0.059    -0.872
   12   400.000      247.582  convective  6.127e-4    0.128    -0.985
   13   500.000      258.320  convective  1.218e-3    0.242    -1.750
   14   600.000      267.437  convective  2.076e-3    0.380    -1.704
   15   700.000      275.397  convective  3.199e-3    0.518    -1.026
   16   800.000      282.483  convective  4.589e-3    0.623    -0.873
   17   887.500      288.117  convective  6.025e-3    0.672    -1.068
   18   962.500      292.598  convective  7.416e-3    0.681    -1.820

Energy flows at the edges, in W/m2
pressure    solar   solar  infrared  infrared  convective    net
     hPa     down      up      down        up          up   down
   0.000  340.000  73.286     0.000   266.714       0.000  0.000
   0.100  335.765  73.334     4.149   266.580       0.000  0.000
   1.000  305.956  73.866    34.601   266.692       0.000  0.000
   5.000  303.251  73.918    38.749   268.082       0.000  0.000
  15.000  300.263  73.945    44.788   271.106       0.000  0.000
  30.000  298.755  73.967    49.652   274.441       0.000  0.000
  60.000  297.875  73.996    54.452   278.331       0.000  0.000
 100.000  297.531  74.017    57.664   281.178       0.000  0.000
 150.000  297.341  74.031    60.818   284.129       0.000  0.000
 200.000  297.208  74.039    64.617   287.786       0.000  0.000
 275.000  296.998  74.048    73.531   295.582       0.898  0.000
 350.000  296.493  74.065    92.726   307.029       8.124  0.000
 450.000  295.031  74.114   121.586   324.218      18.285  0.000
 550.000  292.268  74.214   162.151   344.047      36.158  0.000
 650.000  287.942  74.394   203.425   365.125      51.849  0.000
 750.000  282.116  74.703   237.000   386.547      57.867  0.000
 850.000  275.258  75.224   266.249   405.450      60.833  0.000
 925.000  269.904  75.846   290.831   420.535      64.354  0.000
1000.000  264.802  76.792   314.355   427.888      74.476  0.000

Response to co2 x 2
Forcing             +0.991 W/m2 at the top, +2.639 at the top of convection
Surface warming     +1.513 K
Equilibrium         within 0.001 W/m2 at every edge
Incoming            340.000 W/m2
Outgoing            340.000 W/m2
Surface             296.247 K
Top of convection   200.000 hPa
Convecting regions  200.000 to 1000.000 hPa

Layers after the change
layer  pressure  temperature       label  warming
            hPa            K                    K
    1  5.000e-2      266.933   radiative   -1.133
    2     0.550      257.117   radiative   -1.800
    3     3.000      223.283   radiative   -7.962
    4    10.000      221.161   radiative   -3.341
    5    22.500      219.761   radiative   +0.552
    6    45.000      219.101   radiative   +1.794
    7    80.000      217.488   radiative   +1.034
    8   125.000      217.370   radiative   +0.778
    9   175.000      219.621   radiative   +0.894
   10   237.500      225.357  convective   +1.151
   11   312.500      237.436  convective   +1.213
   12   400.000      248.853  convective   +1.271
   13   500.000      259.646  convective   +1.326
   14   600.000      268.810  convective   +1.373
   15   700.000      276.810  convective   +1.414
   16   800.000      283.933  convective   +1.450
   17   887.500      289.596  convective   +1.479
   18   962.500      294.100  convective   +1.502
