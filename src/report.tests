// In a real equilibrium many numbers agree, such as what comes in and what goes out. These made-up
// ones all differ, so a table can't show one in place of another.
import format { Flat }
import ./summary { Balance, Mixing, Span }

fn made_up(from: F64, convection_top_hpa: F64?) -> Summary {
  Summary {
    surface_temperature_k: from + 1.0,
    incoming_w_m2: from + 2.0,
    outgoing_w_m2: from + 3.0,
    tolerance_w_m2: from + 4.0,
    convection_top_hpa,
    convecting_regions: [
      Span { top_hpa: from + 5.0, bottom_hpa: from + 6.0 },
      Span { top_hpa: from + 7.0, bottom_hpa: from + 8.0 },
    ],
    layers: [
      Layer {
        pressure_hpa: from + 9.0,
        temperature_k: from + 10.0,
        detail: Flat(Mixing {
          label: if convection_top_hpa is none { :radiative } else { :convective },
        }),
        vapor_kg_kg: from + 11.0,
        solar_heating_k_day: from + 12.0,
        infrared_heating_k_day: from + 13.0,
      },
    ],
    edges: [
      Edge {
        pressure_hpa: from + 14.0,
        solar_down_w_m2: from + 15.0,
        solar_up_w_m2: from + 16.0,
        infrared_down_w_m2: from + 17.0,
        infrared_up_w_m2: from + 18.0,
        detail: Flat(Balance { convective_up_w_m2: from + 19.0, net_down_w_m2: from + 20.0 }),
      },
    ],
  }
}

const expected: [u8] = embed "golden/made_up.txt"

test "the tables show each number in its own place" {
  response = Response {
    absorber: "ch4",
    factor: 301.0,
    forcing_at_top_w_m2: 302.0,
    forcing_at_convection_top_w_m2: -303.0,
    surface_warming_k: 304.0,
    layer_warming_k: [-305.0],
    equilibrium: made_up(200.0, none),
  }

  expect Report { equilibrium: made_up(100.0, 100.0), response }.tables() == expected.utf8_lossy()
}
