{
  "ingredients": ["mancozeb", "chlorpyrifos", "imazalil"],
  "products": [
    {"name": "Manco 80", "grams_per_unit": {"mancozeb": 800}},
    {"name": "Manco Flow", "grams_per_unit": {"mancozeb": 430}},
    {"name": "Clor 48", "grams_per_unit": {"chlorpyrifos": 480}},
    {"name": "Crown Dip", "grams_per_unit": {"imazalil": 500}}
  ],
  "blocks": [
    {"id": "Ceibo", "outline": [[620000, 9640000], [620200, 9640000], [620200, 9640200], [620000, 9640200]]},
    {"id": "Guayacán", "outline": [[620300, 9640000], [620500, 9640000], [620500, 9640200], [620300, 9640200]]},
    {"id": "Laurel", "outline": [[620600, 9640000], [620800, 9640000], [620800, 9640200], [620600, 9640200]]},
    {"id": "Neighbor", "outline": [[620820, 9640000], [621000, 9640000], [620820, 9640200]]}
  ],
  "treatments": [
    {"id": "T1", "date": "2027-02-01", "product": "Manco 80", "blocks": ["Ceibo", "Guayacán"], "units_per_hectare": 1.5, "drift_meters": 30},
    {"id": "T2", "date": "2027-02-25", "product": "Manco Flow", "blocks": ["Guayacán"], "units_per_hectare": 2, "drift_meters": 30},
    {"id": "T3", "date": "2027-02-10", "product": "Clor 48", "blocks": ["Neighbor"], "units_per_hectare": 1, "drift_meters": 30}
  ],
  "harvests": [
    {"id": "H1", "block": "Ceibo", "date": "2027-03-01"},
    {"id": "H2", "block": "Guayacán", "date": "2027-03-01"},
    {"id": "H3", "block": "Laurel", "date": "2027-03-02"},
    {"id": "H4", "block": "Ceibo", "date": "2027-03-02"}
  ],
  "tanks": ["Main"],
  "tank_log": [
    {"id": "W1", "date": "2027-03-01", "tank": "Main", "event": {"wash": ["H1"]}},
    {"id": "W2", "date": "2027-03-01", "tank": "Main", "event": {"wash": ["H2"]}},
    {"id": "W3", "date": "2027-03-02", "tank": "Main", "event": "refill"},
    {"id": "W4", "date": "2027-03-02", "tank": "Main", "event": {"wash": ["H3"]}},
    {"id": "W5", "date": "2027-03-02", "tank": "Main", "event": {"add": "Crown Dip"}},
    {"id": "W6", "date": "2027-03-02", "tank": "Main", "event": {"wash": ["H4"]}}
  ],
  "lab_tests": [
    {"id": "R1", "harvests": ["H4"], "stage": "after_wash", "results": {"imazalil": {"found": 0, "reporting_limit": 0.05}}}
  ],
  "lots": [
    {"id": "L1", "harvests": ["H1"]},
    {"id": "L2", "harvests": ["H1", "H2"]},
    {"id": "L3", "harvests": ["H4"]}
  ],
  "buyers": [
    {"name": "Hamburg", "banned": ["chlorpyrifos"], "waiting_days": {"mancozeb": 7}, "residue_limits": {"imazalil": 0.01}, "testing": "if_exposed"},
    {"name": "Yokohama", "season_starts": ["2027-01-01", "2027-07-01"], "uses_per_season": {"mancozeb": 4}, "grams_per_hectare_per_season": {"mancozeb": 2000}},
    {"name": "Valparaíso", "residue_limits": {"imazalil": 2}, "testing": "if_exposed"}
  ]
}
