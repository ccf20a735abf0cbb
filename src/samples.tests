// A borehole that passes everything. Each test changes the part that it is about.
import ./borehole { Borehole, Section }

pub fn borehole() -> Borehole {
  Borehole {
    casing: [
      Section { from_m: 0, to_m: 33, lining: :plain, inner_diameter_mm: 103 },
      Section { from_m: 33, to_m: 42, lining: :screen, inner_diameter_mm: 103 },
      Section { from_m: 42, to_m: 48, lining: :plain, inner_diameter_mm: 80 },
    ],
    main_inflow_m: 35,
  }
}
