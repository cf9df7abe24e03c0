{
  "pressure_levels_hpa": [
    0.01, 0.010746078283213174, 0.011547819846894583, 0.012409377607517195, 0.01333521432163324,
    0.014330125702369627, 0.015399265260594921, 0.016548170999431816, 0.01778279410038923,
    0.019109529749704406, 0.020535250264571463, 0.0220673406908459, 0.02371373705661655,
    0.025482967479793468, 0.027384196342643614, 0.02942727176209282, 0.0316227766016838,
    0.03398208328942559, 0.03651741272548377, 0.03924189758484536, 0.042169650342858224,
    0.04531583637600818, 0.04869675251658631, 0.05232991146814947, 0.05623413251903491,
    0.060429639023813285, 0.06493816315762113, 0.06978305848598663, 0.07498942093324558,
    0.08058421877614817, 0.08659643233600654, 0.0930572040929699, 0.1, 0.10746078283213174,
    0.11547819846894582, 0.12409377607517195, 0.1333521432163324, 0.14330125702369628,
    0.1539926526059492, 0.16548170999431816, 0.1778279410038923, 0.19109529749704404,
    0.20535250264571459, 0.220673406908459, 0.23713737056616552, 0.25482967479793467,
    0.27384196342643613, 0.2942727176209282, 0.31622776601683794, 0.33982083289425596,
    0.3651741272548377, 0.39241897584845364, 0.4216965034285823, 0.4531583637600818,
    0.4869675251658631, 0.5232991146814947, 0.5623413251903491, 0.6042963902381329,
    0.6493816315762113, 0.6978305848598663, 0.7498942093324559, 0.8058421877614818,
    0.8659643233600653, 0.930572040929699, 1.0, 1.0746078283213176, 1.1547819846894583,
    1.2409377607517196, 1.333521432163324, 1.433012570236963, 1.5399265260594919,
    1.6548170999431815, 1.7782794100389228, 1.9109529749704404, 2.053525026457146, 2.20673406908459,
    2.371373705661655, 2.5482967479793466, 2.738419634264361, 2.942727176209282, 3.1622776601683795,
    3.3982083289425593, 3.651741272548377, 3.924189758484536, 4.216965034285823, 4.531583637600818,
    4.869675251658631, 5.232991146814946, 5.62341325190349, 6.042963902381329, 6.493816315762114,
    6.978305848598664, 7.498942093324558, 8.058421877614817, 8.659643233600654, 9.30572040929699,
    10.0, 10.746078283213176, 11.547819846894582, 12.409377607517195, 13.335214321633241,
    14.330125702369628, 15.399265260594921, 16.548170999431814, 17.78279410038923,
    19.109529749704404, 20.53525026457146, 22.0673406908459, 23.71373705661655, 25.482967479793466,
    27.384196342643612, 29.42727176209282, 31.622776601683796, 33.982083289425596,
    36.51741272548377, 39.24189758484536, 42.169650342858226, 45.315836376008185,
    48.696752516586315, 52.32991146814947, 56.234132519034915, 60.42963902381328, 64.93816315762113,
    69.78305848598663, 74.98942093324558, 80.58421877614818, 86.59643233600653, 93.0572040929699,
    100.0, 107.46078283213176, 115.47819846894582, 124.09377607517196, 133.35214321633242,
    143.30125702369628, 153.99265260594922, 165.48170999431815, 177.82794100389228,
    191.09529749704404, 205.3525026457146, 220.67340690845896, 237.13737056616552,
    254.82967479793464, 273.8419634264361, 294.2727176209282, 316.2277660168379, 339.82083289425594,
    365.17412725483774, 392.41897584845356, 421.6965034285822, 453.1583637600818,
    486.96752516586315, 523.2991146814946, 562.3413251903492, 604.2963902381329, 649.3816315762114,
    697.8305848598663, 749.8942093324558, 805.8421877614818, 865.9643233600654, 930.572040929699
  ],
  "surface_pressure_hpa": 1000,
  "sunlight_w_m2": 260,
  "surface_albedo": 0.3,
  "humidity": {"relative": 0.5, "minimum_kg_kg": 3e-06},
  "absorbers_kg_kg": {"co2": 0.0006},
  "infrared_bands": [
    {"to_cm": 1100, "absorption": {"co2": {"m2_kg": 4, "pressure_exponent": 1}}},
    {"from_cm": 1200, "absorption": {"h2o": {"m2_kg": 0.1}}}
  ]
}
