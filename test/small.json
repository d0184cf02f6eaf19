{
  "start_hour": 23,
  "battery": {
    "capacity_wh": 1000, "charge_wh": 600, "reserve_wh": 200,
    "charge_loss_percent": 10, "discharge_loss_percent": 20, "standing_loss_w": 5
  },
  "inverter_w": 900,
  "solar_wh": [0, 0, 1500],
  "carry_over_wh": 0,
  "basic": [{"watts": 20, "from": 18, "to": 24}],
  "meters": [
    {"name": "Clinic", "kind": "clinic", "essential": [{"watts": 100}]},
    {"name": "Bello, M.", "kind": "home", "extra": [{"watts": 150, "from": 23, "to": 24}]},
    {"name": "Mill", "kind": "shop", "jobs": [
      {"name": "maize", "watts": 700, "hours": 1},
      {"name": "cassava", "watts": 600, "hours": 1},
      {"name": "rice", "watts": 10, "hours": 2, "from": 1, "to": 6}
    ]}
  ]
}
