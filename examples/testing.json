{
  "ingredients": ["imazalil"],
  "products": [
    {"name": "Crown Dip", "grams_per_unit": {"imazalil": 500}}
  ],
  "blocks": [
    {"id": "Ceibo", "outline": [[620000, 9640000], [620200, 9640000], [620200, 9640200], [620000, 9640200]]},
    {"id": "Laurel", "outline": [[620600, 9640000], [620800, 9640000], [620800, 9640200], [620600, 9640200]]}
  ],
  "treatments": [],
  "harvests": [
    {"id": "H1", "block": "Ceibo", "date": "2027-03-01"},
    {"id": "H2", "block": "Laurel", "date": "2027-03-02"},
    {"id": "H3", "block": "Ceibo", "date": "2027-03-15"},
    {"id": "H4", "block": "Laurel", "date": "2027-03-15"}
  ],
  "tanks": ["Main"],
  "tank_log": [
    {"id": "W1", "date": "2027-03-01", "tank": "Main", "event": {"add": "Crown Dip"}},
    {"id": "W2", "date": "2027-03-01", "tank": "Main", "event": {"wash": ["H1"]}},
    {"id": "W3", "date": "2027-03-02", "tank": "Main", "event": {"wash": ["H2"]}},
    {"id": "W4", "date": "2027-03-15", "tank": "Main", "event": {"wash": ["H3"]}}
  ],
  "lab_tests": [
    {"id": "R1", "harvests": ["H1"], "stage": "after_wash", "results": {"imazalil": {"found": 0, "reporting_limit": 0.01}}}
  ],
  "lots": [
    {"id": "L1", "harvests": ["H2"]},
    {"id": "L2", "harvests": ["H3"]},
    {"id": "L3", "harvests": ["H4"]}
  ],
  "buyers": [
    {"name": "Hamburg", "residue_limits": {"imazalil": 2}, "testing": "if_exposed", "screen_days": 7},
    {"name": "Yokohama"}
  ]
}
