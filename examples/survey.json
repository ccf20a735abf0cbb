{
  "borehole": {
    "casing": [
      { "from_m": 0, "to_m": 33, "lining": "plain", "inner_diameter_mm": 103 },
      { "from_m": 33, "to_m": 42, "lining": "screen", "inner_diameter_mm": 103 },
      { "from_m": 42, "to_m": 48, "lining": "plain", "inner_diameter_mm": 103 }
    ],
    "main_inflow_m": 35
  },
  "test": {
    "rest_level_m": 12,
    "rates_l_min": [20.5, 20, 21],
    "pumping": [
      { "minute": 1, "level_m": 14.63 },
      { "minute": 2, "level_m": 14.93 },
      { "minute": 4, "level_m": 15.23 },
      { "minute": 8, "level_m": 15.53 },
      { "minute": 15, "level_m": 15.8 },
      { "minute": 30, "level_m": 16.1 },
      { "minute": 60, "level_m": 16.4 },
      { "minute": 120, "level_m": 16.7 },
      { "minute": 180, "level_m": 16.88 },
      { "minute": 240, "level_m": 17 }
    ],
    "recovery": [
      { "minute": 1, "level_m": 14.37 },
      { "minute": 10, "level_m": 13.39 },
      { "minute": 60, "level_m": 12.69 }
    ]
  },
  "criteria": {
    "min_minutes": 240,
    "min_readings": 10,
    "max_rate_spread_percent": 10,
    "min_recovery_percent": 80
  },
  "dry_season": { "days": 200, "drop_m": 4 },
  "village": { "people": 250, "litres_per_person": 22, "other_litres": 500, "pumping_hours": 10 },
  "water": {
    "limits": [
      { "test": "e_coli_per_100_ml", "max": 0, "is_curable": true },
      { "test": "arsenic_mg_l", "max": 0.01 },
      { "test": "fluoride_mg_l", "max": 1.5 },
      { "test": "nitrate_mg_l", "max": 50 },
      { "test": "ph", "min": 6.5, "max": 8.5, "is_required": false }
    ],
    "results": [
      { "test": "e_coli_per_100_ml", "value": 0 },
      { "test": "arsenic_mg_l", "value": 0.002 },
      { "test": "fluoride_mg_l", "value": 0.4 },
      { "test": "nitrate_mg_l", "value": 8 },
      { "test": "ph", "value": 6.2 },
      { "test": "chloride_mg_l", "value": 40 }
    ]
  },
  "clearances": { "below_water_m": 2, "above_bottom_m": 3 }
}
