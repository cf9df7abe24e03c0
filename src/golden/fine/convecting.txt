Equilibrium         within 0.001 W/m2 at every edge
Incoming            260.000 W/m2
Outgoing            260.000 W/m2
Surface             309.946 K
Top of convection   89.827 hPa
Convecting regions  89.827 to 1000.000 hPa

Layers
layer  pressure  temperature       label     vapor  solar  infrared
            hPa            K                 kg/kg  K/day     K/day
    1  5.187e-3      229.625   radiative   1.000e0  0.000     0.000
    2  1.076e-2      229.864   radiative   1.000e0  0.000     0.000
    3  1.156e-2      229.898   radiative   1.000e0  0.000     0.000
    4  1.243e-2      229.935   radiative   1.000e0  0.000     0.000
    5  1.335e-2      229.975   radiative   1.000e0  0.000     0.000
    6  1.435e-2      230.017   radiative   1.000e0  0.000     0.000
    7  1.542e-2      230.062   radiative   1.000e0  0.000     0.000
    8  1.657e-2      230.111   radiative   1.000e0  0.000     0.000
    9  1.781e-2      230.164   radiative   1.000e0  0.000     0.000
   10  1.913e-2      230.220   radiative   1.000e0  0.000     0.000
   11  2.056e-2      230.280   radiative   1.000e0  0.000     0.000
   12  2.210e-2      230.345   radiative   1.000e0  0.000     0.000
   13  2.374e-2      230.414   radiative   1.000e0  0.000     0.000
   14  2.552e-2      230.488   radiative   1.000e0  0.000     0.000
   15  2.742e-2      230.568   radiative   1.000e0  0.000     0.000
   16  2.947e-2      230.653   radiative   1.000e0  0.000     0.000
   17  3.166e-2      230.745   radiative   1.000e0  0.000     0.000
   18  3.403e-2      230.843   radiative   1.000e0  0.000     0.000
   19  3.656e-2      230.948   radiative   1.000e0  0.000     0.000
   20  3.929e-2      231.060   radiative   1.000e0  0.000     0.000
   21  4.222e-2      231.181   radiative   1.000e0  0.000     0.000
   22  4.537e-2      231.310   radiative   1.000e0  0.000     0.000
   23  4.876e-2      231.448   radiative   1.000e0  0.000     0.000
   24  5.240e-2      231.596   radiative   1.000e0  0.000     0.000
   25  5.631e-2      231.753   radiative   1.000e0  0.000     0.000
   26  6.051e-2      231.922   radiative   1.000e0  0.000     0.000
   27  6.502e-2      232.103   radiative   1.000e0  0.000     0.000
   28  6.987e-2      232.296   radiative   1.000e0  0.000     0.000
   29  7.509e-2      232.502   radiative   1.000e0  0.000     0.000
   30  8.069e-2      232.722   radiative   1.000e0  0.000     0.000
   31  8.671e-2      232.956   radiative   1.000e0  0.000     0.000
   32  9.318e-2      233.207   radiative   1.000e0  0.000     0.000
   33     0.100      233.474   radiative   1.000e0  0.000     0.000
   34     0.108      233.758   radiative   1.000e0  0.000     0.000
   35     0.116      234.052   radiative  9.387e-1  0.000     0.000
   36     0.124      234.344   radiative  8.781e-1  0.000     0.000
   37     0.134      234.636   radiative  8.224e-1  0.000     0.000
   38     0.143      234.928   radiative  7.713e-1  0.000     0.000
   39     0.154      235.219   radiative  7.241e-1  0.000     0.000
   40     0.166      235.511   radiative  6.806e-1  0.000     0.000
   41     0.178      235.803   radiative  6.404e-1  0.000     0.000
   42     0.191      236.096   radiative  6.032e-1  0.000     0.000
   43     0.206      236.390   radiative  5.687e-1  0.000     0.000
   44     0.221      236.685   radiative  5.367e-1  0.000     0.000
   45     0.237      236.982   radiative  5.070e-1  0.000     0.000
   46     0.255      237.281   radiative  4.794e-1  0.000     0.000
   47     0.274      237.583   radiative  4.536e-1  0.000     0.000
   48     0.295      237.886   radiative  4.296e-1  0.000     0.000
   49     0.317      238.193   radiative  4.073e-1  0.000     0.000
   50     0.340      238.503   radiative  3.864e-1  0.000     0.000
   51     0.366      238.815   radiative  3.669e-1  0.000     0.000
   52     0.393      239.132   radiative  3.486e-1  0.000     0.000
   53     0.422      239.452   radiative  3.315e-1  0.000     0.000
   54     0.454      239.776   radiative  3.155e-1  0.000     0.000
   55     0.488      240.104   radiative  3.005e-1  0.000     0.000
   56     0.524      240.437   radiative  2.864e-1  0.000     0.000
   57     0.563      240.775   radiative  2.732e-1  0.000     0.000
   58     0.605      241.118   radiative  2.608e-1  0.000     0.000
   59     0.650      241.467   radiative  2.492e-1  0.000     0.000
   60     0.699      241.821   radiative  2.383e-1  0.000     0.000
   61     0.751      242.181   radiative  2.280e-1  0.000     0.000
   62     0.807      242.548   radiative  2.183e-1  0.000     0.000
   63     0.867      242.921   radiative  2.092e-1  0.000     0.000
   64     0.932      243.301   radiative  2.007e-1  0.000     0.000
   65     1.001      243.689   radiative  1.927e-1  0.000     0.000
   66     1.076      244.085   radiative  1.851e-1  0.000     0.000
   67     1.156      244.489   radiative  1.780e-1  0.000     0.000
   68     1.243      244.901   radiative  1.713e-1  0.000     0.000
   69     1.335      245.322   radiative  1.650e-1  0.000     0.000
   70     1.435      245.754   radiative  1.591e-1  0.000     0.000
   71     1.542      246.195   radiative  1.535e-1  0.000     0.000
   72     1.657      246.647   radiative  1.483e-1  0.000     0.000
   73     1.781      247.110   radiative  1.434e-1  0.000     0.000
   74     1.913      247.585   radiative  1.389e-1  0.000     0.000
   75     2.056      248.072   radiative  1.346e-1  0.000     0.000
   76     2.210      248.573   radiative  1.306e-1  0.000     0.000
   77     2.374      249.088   radiative  1.268e-1  0.000     0.000
   78     2.552      249.618   radiative  1.234e-1  0.000     0.000
   79     2.742      250.164   radiative  1.202e-1  0.000     0.000
   80     2.947      250.728   radiative  1.172e-1  0.000     0.000
   81     3.166      251.309   radiative  1.145e-1  0.000     0.000
   82     3.403      251.910   radiative  1.120e-1  0.000     0.000
   83     3.656      252.531   radiative  1.097e-1  0.000     0.000
   84     3.929      253.176   radiative  1.077e-1  0.000     0.000
   85     4.222      253.845   radiative  1.060e-1  0.000     0.000
   86     4.537      254.540   radiative  1.044e-1  0.000     0.000
   87     4.876      255.265   radiative  1.032e-1  0.000     0.000
   88     5.240      256.021   radiative  1.022e-1  0.000     0.000
   89     5.631      256.811   radiative  1.014e-1  0.000     0.000
   90     6.051      257.640   radiative  1.010e-1  0.000     0.000
   91     6.502      258.512   radiative  1.009e-1  0.000     0.000
   92     6.987      259.432   radiative  1.011e-1  0.000     0.000
   93     7.509      260.405   radiative  1.018e-1  0.000     0.000
   94     8.069      261.438   radiative  1.029e-1  0.000     0.000
   95     8.671      192.701   radiative  5.542e-5  0.000     0.000
   96     9.318      191.497   radiative  4.322e-5  0.000     0.000
   97    10.013      190.788   radiative  3.620e-5  0.000     0.000
   98    10.760      190.299   radiative  3.132e-5  0.000     0.000
   99    11.563      189.939   radiative  2.761e-5  0.000     0.000
  100    12.425      189.667   radiative  2.466e-5  0.000     0.000
  101    13.352      189.457   radiative  2.224e-5  0.000     0.000
  102    14.349      189.296   radiative  2.019e-5  0.000     0.000
  103    15.419      189.172   radiative  1.844e-5  0.000     0.000
  104    16.570      189.079   radiative  1.692e-5  0.000     0.000
  105    17.806      189.014   radiative  1.559e-5  0.000     0.000
  106    19.134      188.972   radiative  1.442e-5  0.000     0.000
  107    20.562      188.951   radiative  1.338e-5  0.000     0.000
  108    22.096      188.951   radiative  1.245e-5  0.000     0.000
  109    23.744      188.971   radiative  1.162e-5  0.000     0.000
  110    25.516      189.010   radiative  1.088e-5  0.000     0.000
  111    27.420      189.070   radiative  1.021e-5  0.000     0.000
  112    29.465      189.150   radiative  9.619e-6  0.000     0.000
  113    31.664      189.253   radiative  9.092e-6  0.000     0.000
  114    34.026      189.380   radiative  8.625e-6  0.000     0.000
  115    36.565      189.534   radiative  8.215e-6  0.000     0.000
  116    39.293      189.718   radiative  7.859e-6  0.000     0.000
  117    42.224      189.935   radiative  7.556e-6  0.000     0.000
  118    45.375      190.189   radiative  7.305e-6  0.000     0.000
  119    48.760      190.486   radiative  7.107e-6  0.000     0.000
  120    52.398      190.831   radiative  6.962e-6  0.000     0.000
  121    56.307      191.230   radiative  6.874e-6  0.000     0.000
  122    60.508      191.690   radiative  6.847e-6  0.000     0.000
  123    65.022      192.220   radiative  6.889e-6  0.000     0.000
  124    69.873      192.830   radiative  7.008e-6  0.000     0.000
  125    75.087      193.529   radiative  7.219e-6  0.000     0.000
  126    80.689      194.330   radiative  7.540e-6  0.000     0.000
  127    86.709      195.246   radiative  7.997e-6  0.000     0.000
  128    93.178      197.330  convective  9.976e-6  0.000    -0.103
  129   100.129      200.050  convective  1.349e-5  0.000    -0.282
  130   107.600      202.808  convective  1.814e-5  0.000    -0.481
  131   115.628      205.603  convective  2.427e-5  0.000    -0.699
  132   124.254      208.437  convective  3.232e-5  0.000    -0.936
  133   133.525      211.310  convective  4.284e-5  0.000    -1.187
  134   143.487      214.223  convective  5.649e-5  0.000    -1.450
  135   154.192      217.176  convective  7.415e-5  0.000    -1.717
  136   165.696      220.170  convective  9.688e-5  0.000    -1.981
  137   178.058      223.204  convective  1.260e-4  0.000    -2.234
  138   191.343      226.281  convective  1.631e-4  0.000    -2.463
  139   205.618      229.400  convective  2.102e-4  0.000    -2.659
  140   220.959      232.562  convective  2.697e-4  0.000    -2.807
  141   237.444      235.768  convective  3.446e-4  0.000    -2.897
  142   255.160      239.018  convective  4.383e-4  0.000    -2.919
  143   274.197      242.312  convective  5.552e-4  0.000    -2.867
  144   294.654      245.652  convective  7.003e-4  0.000    -2.741
  145   316.637      249.038  convective  8.798e-4  0.000    -2.545
  146   340.261      252.471  convective  1.101e-3  0.000    -2.294
  147   365.647      255.951  convective  1.372e-3  0.000    -2.009
  148   392.927      259.479  convective  1.703e-3  0.000    -1.716
  149   422.243      263.056  convective  2.105e-3  0.000    -1.442
  150   453.745      266.682  convective  2.593e-3  0.000    -1.211
  151   487.598      270.358  convective  3.182e-3  0.000    -1.039
  152   523.977      274.084  convective  3.891e-3  0.000    -0.928
  153   563.070      277.862  convective  4.740e-3  0.000    -0.863
  154   605.079      281.693  convective  5.753e-3  0.000    -0.819
  155   650.223      285.575  convective  6.960e-3  0.000    -0.764
  156   698.734      289.512  convective  8.390e-3  0.000    -0.675
  157   750.865      293.502  convective  1.008e-2  0.000    -0.541
  158   806.886      297.548  convective  1.207e-2  0.000    -0.341
  159   867.086      301.650  convective  1.441e-2  0.000     0.229
  160   949.134      306.883  convective  1.792e-2  0.000    -1.341

Energy flows at the edges, in W/m2
pressure    solar   solar  infrared  infrared  convective    net
     hPa     down      up      down        up          up   down
   0.000  260.000  78.000     0.000   182.000       0.000  0.000
1.037e-2  260.000  78.000     0.148   182.148       0.000  0.000
1.115e-2  260.000  78.000     0.159   182.159       0.000  0.000
1.198e-2  260.000  78.000     0.171   182.171       0.000  0.000
1.287e-2  260.000  78.000     0.184   182.184       0.000  0.000
1.383e-2  260.000  78.000     0.198   182.198       0.000  0.000
1.486e-2  260.000  78.000     0.212   182.212       0.000  0.000
1.597e-2  260.000  78.000     0.228   182.228       0.000  0.000
1.717e-2  260.000  78.000     0.245   182.245       0.000  0.000
1.845e-2  260.000  78.000     0.263   182.263       0.000  0.000
1.982e-2  260.000  78.000     0.283   182.283       0.000  0.000
2.130e-2  260.000  78.000     0.304   182.304       0.000  0.000
2.289e-2  260.000  78.000     0.327   182.327       0.000  0.000
2.460e-2  260.000  78.000     0.351   182.351       0.000  0.000
2.643e-2  260.000  78.000     0.377   182.377       0.000  0.000
2.841e-2  260.000  78.000     0.406   182.406       0.000  0.000
3.053e-2  260.000  78.000     0.436   182.436       0.000  0.000
3.280e-2  260.000  78.000     0.468   182.468       0.000  0.000
3.525e-2  260.000  78.000     0.503   182.503       0.000  0.000
3.788e-2  260.000  78.000     0.541   182.541       0.000  0.000
4.071e-2  260.000  78.000     0.581   182.581       0.000  0.000
4.374e-2  260.000  78.000     0.625   182.625       0.000  0.000
4.701e-2  260.000  78.000     0.671   182.671       0.000  0.000
5.051e-2  260.000  78.000     0.721   182.721       0.000  0.000
5.428e-2  260.000  78.000     0.775   182.775       0.000  0.000
5.833e-2  260.000  78.000     0.833   182.833       0.000  0.000
6.268e-2  260.000  78.000     0.895   182.895       0.000  0.000
6.736e-2  260.000  78.000     0.962   182.962       0.000  0.000
7.239e-2  260.000  78.000     1.034   183.034       0.000  0.000
7.779e-2  260.000  78.000     1.111   183.111       0.000  0.000
8.359e-2  260.000  78.000     1.194   183.194       0.000  0.000
8.983e-2  260.000  78.000     1.283   183.283       0.000  0.000
9.653e-2  260.000  78.000     1.378   183.378       0.000  0.000
   0.104  260.000  78.000     1.481   183.481       0.000  0.000
   0.111  260.000  78.000     1.592   183.592       0.000  0.000
   0.120  260.000  78.000     1.703   183.703       0.000  0.000
   0.129  260.000  78.000     1.815   183.815       0.000  0.000
   0.138  260.000  78.000     1.928   183.928       0.000  0.000
   0.149  260.000  78.000     2.042   184.042       0.000  0.000
   0.160  260.000  78.000     2.157   184.157       0.000  0.000
   0.172  260.000  78.000     2.272   184.272       0.000  0.000
   0.184  260.000  78.000     2.389   184.389       0.000  0.000
   0.198  260.000  78.000     2.508   184.508       0.000  0.000
   0.213  260.000  78.000     2.628   184.628       0.000  0.000
   0.229  260.000  78.000     2.750   184.750       0.000  0.000
   0.246  260.000  78.000     2.874   184.874       0.000  0.000
   0.264  260.000  78.000     2.999   184.999       0.000  0.000
   0.284  260.000  78.000     3.127   185.127       0.000  0.000
   0.305  260.000  78.000     3.257   185.257       0.000  0.000
   0.328  260.000  78.000     3.390   185.390       0.000  0.000
   0.352  260.000  78.000     3.525   185.525       0.000  0.000
   0.379  260.000  78.000     3.662   185.662       0.000  0.000
   0.407  260.000  78.000     3.803   185.803       0.000  0.000
   0.437  260.000  78.000     3.947   185.947       0.000  0.000
   0.470  260.000  78.000     4.094   186.094       0.000  0.000
   0.505  260.000  78.000     4.245   186.245       0.000  0.000
   0.543  260.000  78.000     4.399   186.399       0.000  0.000
   0.583  260.000  78.000     4.557   186.557       0.000  0.000
   0.627  260.000  78.000     4.719   186.719       0.000  0.000
   0.674  260.000  78.000     4.886   186.886       0.000  0.000
   0.724  260.000  78.000     5.057   187.057       0.000  0.000
   0.778  260.000  78.000     5.233   187.233       0.000  0.000
   0.836  260.000  78.000     5.414   187.414       0.000  0.000
   0.898  260.000  78.000     5.600   187.600       0.000  0.000
   0.965  260.000  78.000     5.792   187.792       0.000  0.000
   1.037  260.000  78.000     5.991   187.991       0.000  0.000
   1.115  260.000  78.000     6.196   188.196       0.000  0.000
   1.198  260.000  78.000     6.407   188.407       0.000  0.000
   1.287  260.000  78.000     6.626   188.626       0.000  0.000
   1.383  260.000  78.000     6.853   188.853       0.000  0.000
   1.486  260.000  78.000     7.088   189.088       0.000  0.000
   1.597  260.000  78.000     7.332   189.332       0.000  0.000
   1.717  260.000  78.000     7.585   189.585       0.000  0.000
   1.845  260.000  78.000     7.848   189.848       0.000  0.000
   1.982  260.000  78.000     8.122   190.122       0.000  0.000
   2.130  260.000  78.000     8.407   190.407       0.000  0.000
   2.289  260.000  78.000     8.705   190.705       0.000  0.000
   2.460  260.000  78.000     9.016   191.016       0.000  0.000
   2.643  260.000  78.000     9.341   191.341       0.000  0.000
   2.841  260.000  78.000     9.682   191.682       0.000  0.000
   3.053  260.000  78.000    10.039   192.039       0.000  0.000
   3.280  260.000  78.000    10.415   192.415       0.000  0.000
   3.525  260.000  78.000    10.810   192.810       0.000  0.000
   3.788  260.000  78.000    11.226   193.226       0.000  0.000
   4.071  260.000  78.000    11.666   193.666       0.000  0.000
   4.374  260.000  78.000    12.131   194.131       0.000  0.000
   4.701  260.000  78.000    12.625   194.625       0.000  0.000
   5.051  260.000  78.000    13.150   195.150       0.000  0.000
   5.428  260.000  78.000    13.710   195.710       0.000  0.000
   5.833  260.000  78.000    14.309   196.309       0.000  0.000
   6.268  260.000  78.000    14.951   196.951       0.000  0.000
   6.736  260.000  78.000    15.643   197.643       0.000  0.000
   7.239  260.000  78.000    16.390   198.390       0.000  0.000
   7.779  260.000  78.000    17.201   199.201       0.000  0.000
   8.359  260.000  78.000    18.085   200.085       0.000  0.000
   8.983  260.000  78.000    18.101   200.101       0.000  0.000
   9.653  260.000  78.000    18.119   200.119       0.000  0.000
  10.373  260.000  78.000    18.139   200.139       0.000  0.000
  11.147  260.000  78.000    18.163   200.163       0.000  0.000
  11.979  260.000  78.000    18.190   200.190       0.000  0.000
  12.872  260.000  78.000    18.221   200.221       0.000  0.000
  13.833  260.000  78.000    18.257   200.257       0.000  0.000
  14.865  260.000  78.000    18.299   200.299       0.000  0.000
  15.974  260.000  78.000    18.347   200.347       0.000  0.000
  17.165  260.000  78.000    18.402   200.402       0.000  0.000
  18.446  260.000  78.000    18.466   200.466       0.000  0.000
  19.822  260.000  78.000    18.539   200.539       0.000  0.000
  21.301  260.000  78.000    18.624   200.624       0.000  0.000
  22.891  260.000  78.000    18.723   200.723       0.000  0.000
  24.598  260.000  78.000    18.836   200.836       0.000  0.000
  26.434  260.000  78.000    18.967   200.967       0.000  0.000
  28.406  260.000  78.000    19.118   201.118       0.000  0.000
  30.525  260.000  78.000    19.292   201.292       0.000  0.000
  32.802  260.000  78.000    19.493   201.493       0.000  0.000
  35.250  260.000  78.000    19.726   201.726       0.000  0.000
  37.880  260.000  78.000    19.994   201.994       0.000  0.000
  40.706  260.000  78.000    20.304   202.304       0.000  0.000
  43.743  260.000  78.000    20.661   202.661       0.000  0.000
  47.006  260.000  78.000    21.074   203.074       0.000  0.000
  50.513  260.000  78.000    21.551   203.551       0.000  0.000
  54.282  260.000  78.000    22.102   204.102       0.000  0.000
  58.332  260.000  78.000    22.738   204.738       0.000  0.000
  62.684  260.000  78.000    23.472   205.472       0.000  0.000
  67.361  260.000  78.000    24.319   206.319       0.000  0.000
  72.386  260.000  78.000    25.298   207.298       0.000  0.000
  77.787  260.000  78.000    26.429   208.429       0.000  0.000
  83.590  260.000  78.000    27.734   209.734       0.000  0.000
  89.827  260.000  78.000    29.241   211.241       0.000  0.000
  96.529  260.000  78.000    31.022   212.940       0.082  0.000
 103.730  260.000  78.000    33.150   214.827       0.323  0.000
 111.469  260.000  78.000    35.682   216.919       0.764  0.000
 119.786  260.000  78.000    38.686   219.233       1.453  0.000
 128.723  260.000  78.000    42.234   221.790       2.444  0.000
 138.327  260.000  78.000    46.404   224.609       3.795  0.000
 148.647  260.000  78.000    51.279   227.711       5.568  0.000
 159.737  260.000  78.000    56.943   231.119       7.824  0.000
 171.655  260.000  78.000    63.478   234.856      10.622  0.000
 184.462  260.000  78.000    70.960   238.949      14.011  0.000
 198.224  260.000  78.000    79.451   243.422      18.028  0.000
 213.013  260.000  78.000    88.994   248.306      22.687  0.000
 228.905  260.000  78.000    99.605   253.632      27.974  0.000
 245.984  260.000  78.000   111.268   259.431      33.837  0.000
 264.336  260.000  78.000   123.926   265.740      40.186  0.000
 284.057  260.000  78.000   137.485   272.598      46.887  0.000
 305.250  260.000  78.000   151.816   280.048      53.769  0.000
 328.024  260.000  78.000   166.770   288.133      60.637  0.000
 352.497  260.000  78.000   182.195   296.905      67.290  0.000
 378.797  260.000  78.000   197.967   306.415      73.552  0.000
 407.058  260.000  78.000   214.016   316.719      79.298  0.000
 437.427  260.000  78.000   230.361   327.875      84.485  0.000
 470.063  260.000  78.000   247.114   339.946      89.168  0.000
 505.133  260.000  78.000   264.478   352.994      93.485  0.000
 542.820  260.000  78.000   282.710   367.084      97.627  0.000
 583.319  260.000  78.000   302.051   382.282     101.769  0.000
 626.839  260.000  78.000   322.651   398.657     105.994  0.000
 673.606  260.000  78.000   344.511   416.281     110.230  0.000
 723.862  260.000  78.000   367.483   435.235     114.248  0.000
 777.868  260.000  78.000   391.352   455.644     117.707  0.000
 835.903  260.000  78.000   415.954   477.900     120.054  0.000
 898.268  260.000  78.000   441.261   504.899     118.362  0.000
1000.000  260.000  78.000   475.832   523.309     134.523  0.000
