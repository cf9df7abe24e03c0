{
  "pressure_levels_hpa": [
    0.01, 0.011006941712522096, 0.012115276586285884, 0.01333521432163324, 0.014677992676220695,
    0.01615598098439874, 0.01778279410038923, 0.019573417814876603, 0.02154434690031884,
    0.02371373705661655, 0.02610157215682537, 0.028729848333536645, 0.0316227766016838,
    0.034807005884284106, 0.03831186849557288, 0.042169650342858224, 0.04641588833612779,
    0.05108969774506928, 0.05623413251903491, 0.06189658188912606, 0.06812920690579613,
    0.07498942093324558, 0.08254041852680183, 0.09085175756516868, 0.1, 0.11006941712522098,
    0.12115276586285882, 0.1333521432163324, 0.146779926762207, 0.16155980984398738,
    0.1778279410038923, 0.19573417814876606, 0.21544346900318834, 0.23713737056616552,
    0.26101572156825376, 0.2872984833353664, 0.31622776601683794, 0.34807005884284115,
    0.38311868495572876, 0.4216965034285823, 0.46415888336127803, 0.5108969774506926,
    0.5623413251903491, 0.6189658188912607, 0.6812920690579611, 0.7498942093324559,
    0.8254041852680186, 0.9085175756516867, 1.0, 1.1006941712522094, 1.2115276586285888,
    1.333521432163324, 1.4677992676220692, 1.6155980984398748, 1.7782794100389228,
    1.9573417814876595, 2.1544346900318847, 2.371373705661655, 2.610157215682536,
    2.8729848333536654, 3.1622776601683795, 3.4807005884284097, 3.831186849557289,
    4.216965034285823, 4.6415888336127775, 5.10896977450693, 5.62341325190349, 6.189658188912603,
    6.812920690579615, 7.498942093324558, 8.254041852680182, 9.085175756516872, 10.0,
    11.00694171252209, 12.115276586285889, 13.335214321633241, 14.67799267622069,
    16.155980984398745, 17.78279410038923, 19.573417814876596, 21.544346900318846,
    23.71373705661655, 26.10157215682536, 28.72984833353666, 31.622776601683796, 34.807005884284095,
    38.31186849557289, 42.169650342858226, 46.41588833612777, 51.0896977450693, 56.234132519034915,
    61.89658188912604, 68.12920690579615, 74.98942093324558, 82.54041852680183, 90.85175756516873,
    100.0, 110.06941712522102, 121.15276586285876, 133.35214321633242, 146.77992676220705,
    161.5598098439873, 177.82794100389228, 195.73417814876615, 215.44346900318823,
    237.13737056616552, 261.01572156825387, 287.29848333536626, 316.2277660168379,
    348.0700588428413, 383.11868495572855, 421.6965034285822, 464.1588833612782, 510.8969774506924,
    562.3413251903492, 618.965818891261, 681.2920690579608, 749.8942093324558, 825.404185268019,
    908.5175756516862
  ],
  "surface_pressure_hpa": 1000,
  "sunlight_w_m2": 260,
  "surface_albedo": 0.3,
  "humidity": {"relative": 0.5, "minimum_kg_kg": 3e-06},
  "absorbers_kg_kg": {"co2": 0.0006},
  "infrared_bands": [
    {"to_cm": 1100, "absorption": {"co2": {"m2_kg": 4, "pressure_exponent": 1}}},
    {"from_cm": 1200, "absorption": {"h2o": {"m2_kg": 0.1}}}
  ],
  "convection": "off"
}
