Equilibrium         within 0.001 W/m2 at every edge
Incoming            260.000 W/m2
Outgoing            260.000 W/m2
Surface             369.412 K
Top of convection   none rises from the surface
Convecting regions  none

Layers
layer  pressure  temperature      label     vapor  solar  infrared
            hPa            K                kg/kg  K/day     K/day
    1  5.252e-3      231.541  radiative   1.000e0  0.000     0.000
    2  1.103e-2      231.793  radiative   1.000e0  0.000     0.000
    3  1.214e-2      231.841  radiative   1.000e0  0.000     0.000
    4  1.337e-2      231.894  radiative   1.000e0  0.000     0.000
    5  1.471e-2      231.952  radiative   1.000e0  0.000     0.000
    6  1.619e-2      232.015  radiative   1.000e0  0.000     0.000
    7  1.782e-2      232.086  radiative   1.000e0  0.000     0.000
    8  1.962e-2      232.163  radiative   1.000e0  0.000     0.000
    9  2.159e-2      232.247  radiative   1.000e0  0.000     0.000
   10  2.377e-2      232.340  radiative   1.000e0  0.000     0.000
   11  2.616e-2      232.442  radiative   1.000e0  0.000     0.000
   12  2.880e-2      232.554  radiative   1.000e0  0.000     0.000
   13  3.170e-2      232.676  radiative   1.000e0  0.000     0.000
   14  3.489e-2      232.811  radiative   1.000e0  0.000     0.000
   15  3.840e-2      232.958  radiative   1.000e0  0.000     0.000
   16  4.227e-2      233.119  radiative   1.000e0  0.000     0.000
   17  4.652e-2      233.296  radiative   1.000e0  0.000     0.000
   18  5.121e-2      233.489  radiative   1.000e0  0.000     0.000
   19  5.636e-2      233.701  radiative   1.000e0  0.000     0.000
   20  6.204e-2      233.932  radiative   1.000e0  0.000     0.000
   21  6.829e-2      234.185  radiative   1.000e0  0.000     0.000
   22  7.516e-2      234.461  radiative   1.000e0  0.000     0.000
   23  8.273e-2      234.762  radiative   1.000e0  0.000     0.000
   24  9.106e-2      235.091  radiative   1.000e0  0.000     0.000
   25     0.100      235.449  radiative   1.000e0  0.000     0.000
   26     0.110      235.838  radiative   1.000e0  0.000     0.000
   27     0.121      236.262  radiative   1.000e0  0.000     0.000
   28     0.134      236.722  radiative   1.000e0  0.000     0.000
   29     0.147      237.221  radiative   1.000e0  0.000     0.000
   30     0.162      237.756  radiative  9.749e-1  0.000     0.000
   31     0.178      238.308  radiative  9.110e-1  0.000     0.000
   32     0.196      238.867  radiative  8.532e-1  0.000     0.000
   33     0.216      239.435  radiative  8.009e-1  0.000     0.000
   34     0.238      240.013  radiative  7.535e-1  0.000     0.000
   35     0.262      240.603  radiative  7.105e-1  0.000     0.000
   36     0.288      241.205  radiative  6.716e-1  0.000     0.000
   37     0.317      241.821  radiative  6.362e-1  0.000     0.000
   38     0.349      242.453  radiative  6.042e-1  0.000     0.000
   39     0.384      243.102  radiative  5.752e-1  0.000     0.000
   40     0.423      243.772  radiative  5.490e-1  0.000     0.000
   41     0.465      244.462  radiative  5.254e-1  0.000     0.000
   42     0.512      245.177  radiative  5.042e-1  0.000     0.000
   43     0.564      245.918  radiative  4.853e-1  0.000     0.000
   44     0.620      246.688  radiative  4.686e-1  0.000     0.000
   45     0.683      247.491  radiative  4.540e-1  0.000     0.000
   46     0.752      248.329  radiative  4.415e-1  0.000     0.000
   47     0.827      249.208  radiative  4.310e-1  0.000     0.000
   48     0.911      250.132  radiative  4.227e-1  0.000     0.000
   49     1.002      251.108  radiative  4.164e-1  0.000     0.000
   50     1.103      252.140  radiative  4.125e-1  0.000     0.000
   51     1.214      253.239  radiative  4.112e-1  0.000     0.000
   52     1.337      254.415  radiative  4.127e-1  0.000     0.000
   53     1.471      255.678  radiative  4.175e-1  0.000     0.000
   54     1.619      257.047  radiative  4.265e-1  0.000     0.000
   55     1.782      258.540  radiative  4.406e-1  0.000     0.000
   56     1.962      260.185  radiative  4.617e-1  0.000     0.000
   57     2.159      262.022  radiative  4.924e-1  0.000     0.000
   58     2.377      264.104  radiative  5.378e-1  0.000     0.000
   59     2.616      266.518  radiative  6.071e-1  0.000     0.000
   60     2.880      269.412  radiative  7.209e-1  0.000     0.000
   61     3.170      273.085  radiative  9.366e-1  0.000     0.000
   62     3.489      176.716  radiative  1.082e-5  0.000     0.000
   63     3.840      175.179  radiative  7.513e-6  0.000     0.000
   64     4.227      174.443  radiative  5.990e-6  0.000     0.000
   65     4.652      173.974  radiative  5.004e-6  0.000     0.000
   66     5.121      173.645  radiative  4.286e-6  0.000     0.000
   67     5.636      173.404  radiative  3.729e-6  0.000     0.000
   68     6.204      173.223  radiative  3.279e-6  0.000     0.000
   69     6.829      173.104  radiative  3.000e-6  0.000     0.000
   70     7.516      173.056  radiative  3.000e-6  0.000     0.000
   71     8.273      173.015  radiative  3.000e-6  0.000     0.000
   72     9.106      172.981  radiative  3.000e-6  0.000     0.000
   73    10.023      172.954  radiative  3.000e-6  0.000     0.000
   74    11.032      172.935  radiative  3.000e-6  0.000     0.000
   75    12.143      172.922  radiative  3.000e-6  0.000     0.000
   76    13.366      172.918  radiative  3.000e-6  0.000     0.000
   77    14.712      172.923  radiative  3.000e-6  0.000     0.000
   78    16.193      172.938  radiative  3.000e-6  0.000     0.000
   79    17.824      172.963  radiative  3.000e-6  0.000     0.000
   80    19.618      173.002  radiative  3.000e-6  0.000     0.000
   81    21.594      173.055  radiative  3.000e-6  0.000     0.000
   82    23.768      173.125  radiative  3.000e-6  0.000     0.000
   83    26.162      173.215  radiative  3.000e-6  0.000     0.000
   84    28.796      173.329  radiative  3.000e-6  0.000     0.000
   85    31.696      173.472  radiative  3.000e-6  0.000     0.000
   86    34.887      173.648  radiative  3.000e-6  0.000     0.000
   87    38.400      173.865  radiative  3.000e-6  0.000     0.000
   88    42.267      174.130  radiative  3.000e-6  0.000     0.000
   89    46.523      174.452  radiative  3.000e-6  0.000     0.000
   90    51.207      174.843  radiative  3.000e-6  0.000     0.000
   91    56.364      175.316  radiative  3.000e-6  0.000     0.000
   92    62.039      175.887  radiative  3.000e-6  0.000     0.000
   93    68.286      176.574  radiative  3.000e-6  0.000     0.000
   94    75.162      177.398  radiative  3.000e-6  0.000     0.000
   95    82.731      178.384  radiative  3.000e-6  0.000     0.000
   96    91.061      179.561  radiative  3.000e-6  0.000     0.000
   97   100.230      180.962  radiative  3.000e-6  0.000     0.000
   98   110.323      182.621  radiative  3.000e-6  0.000     0.000
   99   121.432      184.581  radiative  3.000e-6  0.000     0.000
  100   133.659      186.884  radiative  3.000e-6  0.000     0.000
  101   147.118      189.578  radiative  3.000e-6  0.000     0.000
  102   161.932      192.714  radiative  3.000e-6  0.000     0.000
  103   178.237      196.354  radiative  4.549e-6  0.000     0.000
  104   196.185      200.545  radiative  7.359e-6  0.000     0.000
  105   215.940      205.347  radiative  1.258e-5  0.000     0.000
  106   237.683      210.816  radiative  2.266e-5  0.000     0.000
  107   261.617      217.013  radiative  4.289e-5  0.000     0.000
  108   287.960      223.998  radiative  8.491e-5  0.000     0.000
  109   316.956      231.829  radiative  1.747e-4  0.000     0.000
  110   348.872      240.546  radiative  3.702e-4  0.000     0.000
  111   384.001      250.130  radiative  7.977e-4  0.000     0.000
  112   422.668      260.425  radiative  1.708e-3  0.000     0.000
  113   465.228      271.089  radiative  3.521e-3  0.000     0.000
  114   512.074      281.888  radiative  6.895e-3  0.000     0.000
  115   563.636      293.294  radiative  1.328e-2  0.000     0.000
  116   620.391      306.126  radiative  2.638e-2  0.000     0.000
  117   682.861      319.781  radiative  5.182e-2  0.000     0.000
  118   751.621      333.109  radiative  9.512e-2  0.000     0.000
  119   827.305      345.797  radiative  1.631e-1  0.000     0.000
  120   933.480      357.950  radiative  2.592e-1  0.000     0.000

Energy flows at the edges, in W/m2
pressure    solar   solar  infrared  infrared  convective    net
     hPa     down      up      down        up          up   down
   0.000  260.000  78.000     0.000   182.000       0.000  0.000
1.050e-2  260.000  78.000     0.162   182.162       0.000  0.000
1.156e-2  260.000  78.000     0.178   182.178       0.000  0.000
1.273e-2  260.000  78.000     0.196   182.196       0.000  0.000
1.401e-2  260.000  78.000     0.215   182.215       0.000  0.000
1.542e-2  260.000  78.000     0.237   182.237       0.000  0.000
1.697e-2  260.000  78.000     0.261   182.261       0.000  0.000
1.868e-2  260.000  78.000     0.287   182.287       0.000  0.000
2.056e-2  260.000  78.000     0.316   182.316       0.000  0.000
2.263e-2  260.000  78.000     0.348   182.348       0.000  0.000
2.491e-2  260.000  78.000     0.383   182.383       0.000  0.000
2.742e-2  260.000  78.000     0.422   182.422       0.000  0.000
3.018e-2  260.000  78.000     0.464   182.464       0.000  0.000
3.321e-2  260.000  78.000     0.511   182.511       0.000  0.000
3.656e-2  260.000  78.000     0.562   182.562       0.000  0.000
4.024e-2  260.000  78.000     0.619   182.619       0.000  0.000
4.429e-2  260.000  78.000     0.681   182.681       0.000  0.000
4.875e-2  260.000  78.000     0.750   182.750       0.000  0.000
5.366e-2  260.000  78.000     0.825   182.825       0.000  0.000
5.907e-2  260.000  78.000     0.908   182.908       0.000  0.000
6.501e-2  260.000  78.000     1.000   183.000       0.000  0.000
7.156e-2  260.000  78.000     1.100   183.100       0.000  0.000
7.876e-2  260.000  78.000     1.211   183.211       0.000  0.000
8.670e-2  260.000  78.000     1.333   183.333       0.000  0.000
9.543e-2  260.000  78.000     1.467   183.467       0.000  0.000
   0.105  260.000  78.000     1.615   183.615       0.000  0.000
   0.116  260.000  78.000     1.778   183.778       0.000  0.000
   0.127  260.000  78.000     1.957   183.957       0.000  0.000
   0.140  260.000  78.000     2.154   184.154       0.000  0.000
   0.154  260.000  78.000     2.371   184.371       0.000  0.000
   0.170  260.000  78.000     2.603   184.603       0.000  0.000
   0.187  260.000  78.000     2.843   184.843       0.000  0.000
   0.206  260.000  78.000     3.090   185.090       0.000  0.000
   0.226  260.000  78.000     3.345   185.345       0.000  0.000
   0.249  260.000  78.000     3.609   185.609       0.000  0.000
   0.274  260.000  78.000     3.883   185.883       0.000  0.000
   0.302  260.000  78.000     4.168   186.168       0.000  0.000
   0.332  260.000  78.000     4.465   186.465       0.000  0.000
   0.366  260.000  78.000     4.776   186.776       0.000  0.000
   0.402  260.000  78.000     5.101   187.101       0.000  0.000
   0.443  260.000  78.000     5.443   187.443       0.000  0.000
   0.488  260.000  78.000     5.804   187.804       0.000  0.000
   0.537  260.000  78.000     6.184   188.184       0.000  0.000
   0.591  260.000  78.000     6.588   188.588       0.000  0.000
   0.650  260.000  78.000     7.016   189.016       0.000  0.000
   0.716  260.000  78.000     7.473   189.473       0.000  0.000
   0.788  260.000  78.000     7.963   189.963       0.000  0.000
   0.867  260.000  78.000     8.488   190.488       0.000  0.000
   0.954  260.000  78.000     9.056   191.056       0.000  0.000
   1.050  260.000  78.000     9.671   191.671       0.000  0.000
   1.156  260.000  78.000    10.343   192.343       0.000  0.000
   1.273  260.000  78.000    11.079   193.079       0.000  0.000
   1.401  260.000  78.000    11.892   193.892       0.000  0.000
   1.542  260.000  78.000    12.798   194.798       0.000  0.000
   1.697  260.000  78.000    13.816   195.816       0.000  0.000
   1.868  260.000  78.000    14.975   196.975       0.000  0.000
   2.056  260.000  78.000    16.310   198.310       0.000  0.000
   2.263  260.000  78.000    17.877   199.877       0.000  0.000
   2.491  260.000  78.000    19.760   201.760       0.000  0.000
   2.742  260.000  78.000    22.096   204.096       0.000  0.000
   3.018  260.000  78.000    25.139   207.139       0.000  0.000
   3.321  260.000  78.000    29.452   211.452       0.000  0.000
   3.656  260.000  78.000    29.454   211.454       0.000  0.000
   4.024  260.000  78.000    29.457   211.457       0.000  0.000
   4.429  260.000  78.000    29.461   211.461       0.000  0.000
   4.875  260.000  78.000    29.465   211.465       0.000  0.000
   5.366  260.000  78.000    29.470   211.470       0.000  0.000
   5.907  260.000  78.000    29.476   211.476       0.000  0.000
   6.501  260.000  78.000    29.484   211.484       0.000  0.000
   7.156  260.000  78.000    29.493   211.493       0.000  0.000
   7.876  260.000  78.000    29.503   211.503       0.000  0.000
   8.670  260.000  78.000    29.517   211.517       0.000  0.000
   9.543  260.000  78.000    29.532   211.532       0.000  0.000
  10.503  260.000  78.000    29.552   211.552       0.000  0.000
  11.561  260.000  78.000    29.575   211.575       0.000  0.000
  12.725  260.000  78.000    29.604   211.604       0.000  0.000
  14.007  260.000  78.000    29.638   211.638       0.000  0.000
  15.417  260.000  78.000    29.679   211.679       0.000  0.000
  16.969  260.000  78.000    29.730   211.730       0.000  0.000
  18.678  260.000  78.000    29.791   211.791       0.000  0.000
  20.559  260.000  78.000    29.865   211.865       0.000  0.000
  22.629  260.000  78.000    29.954   211.954       0.000  0.000
  24.908  260.000  78.000    30.062   212.062       0.000  0.000
  27.416  260.000  78.000    30.194   212.194       0.000  0.000
  30.176  260.000  78.000    30.353   212.353       0.000  0.000
  33.215  260.000  78.000    30.546   212.546       0.000  0.000
  36.559  260.000  78.000    30.779   212.779       0.000  0.000
  40.241  260.000  78.000    31.062   213.062       0.000  0.000
  44.293  260.000  78.000    31.405   213.405       0.000  0.000
  48.753  260.000  78.000    31.820   213.820       0.000  0.000
  53.662  260.000  78.000    32.323   214.323       0.000  0.000
  59.065  260.000  78.000    32.932   214.932       0.000  0.000
  65.013  260.000  78.000    33.670   215.670       0.000  0.000
  71.559  260.000  78.000    34.564   216.564       0.000  0.000
  78.765  260.000  78.000    35.647   217.647       0.000  0.000
  86.696  260.000  78.000    36.959   218.959       0.000  0.000
  95.426  260.000  78.000    38.548   220.548       0.000  0.000
 105.035  260.000  78.000    40.474   222.474       0.000  0.000
 115.611  260.000  78.000    42.807   224.807       0.000  0.000
 127.252  260.000  78.000    45.632   227.632       0.000  0.000
 140.066  260.000  78.000    49.055   231.055       0.000  0.000
 154.170  260.000  78.000    53.200   235.200       0.000  0.000
 169.694  260.000  78.000    58.221   240.221       0.000  0.000
 186.781  260.000  78.000    64.301   246.301       0.000  0.000
 205.589  260.000  78.000    71.662   253.662       0.000  0.000
 226.290  260.000  78.000    80.572   262.572       0.000  0.000
 249.077  260.000  78.000    91.351   273.351       0.000  0.000
 274.157  260.000  78.000   104.381   286.381       0.000  0.000
 301.763  260.000  78.000   120.110   302.110       0.000  0.000
 332.149  260.000  78.000   139.056   321.056       0.000  0.000
 365.594  260.000  78.000   161.793   343.793       0.000  0.000
 402.408  260.000  78.000   188.942   370.942       0.000  0.000
 442.928  260.000  78.000   221.265   403.265       0.000  0.000
 487.528  260.000  78.000   260.196   442.196       0.000  0.000
 536.619  260.000  78.000   308.970   490.970       0.000  0.000
 590.654  260.000  78.000   372.917   554.917       0.000  0.000
 650.129  260.000  78.000   454.795   636.795       0.000  0.000
 715.593  260.000  78.000   548.668   730.668       0.000  0.000
 787.649  260.000  78.000   650.350   832.350       0.000  0.000
 866.961  260.000  78.000   758.085   940.085       0.000  0.000
1000.000  260.000  78.000   873.985  1055.985       0.000  0.000
