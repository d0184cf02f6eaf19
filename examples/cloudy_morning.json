{
  "start_hour": 16,
  "battery": {
    "capacity_wh": 20000, "charge_wh": 13000, "reserve_wh": 4000,
    "charge_loss_percent": 5, "discharge_loss_percent": 8, "standing_loss_w": 25
  },
  "inverter_w": 4000,
  "solar_wh": [
    1400, 600, 50, 0, 0, 0, 0, 0,
    0, 0, 0, 0, 0, 0, 20, 120,
    250, 450, 1500, 4200, 5600, 5800, 5000, 3400
  ],
  "carry_over_wh": 12000,
  "basic": [{"watts": 25, "from": 18, "to": 23}, {"watts": 15, "from": 5, "to": 7}],
  "meters": [
    {"name": "Health post", "kind": "clinic",
     "essential": [{"watts": 90}, {"watts": 60, "from": 18, "to": 7}, {"watts": 350, "from": 7, "to": 10}],
     "extra": [{"watts": 80, "from": 9, "to": 17}]},
    {"name": "Ngozi's fish", "kind": "shop",
     "essential": [{"watts": 70}],
     "extra": [{"watts": 150, "from": 10, "to": 22}]},
    {"name": "Viewing centre", "kind": "shop", "days_cut": 1,
     "extra": [{"watts": 450, "from": 19, "to": 23}]},
    {"name": "Musa's mill", "kind": "shop", "days_cut": 2,
     "jobs": [{"name": "maize", "watts": 2200, "hours": 2, "from": 7, "to": 18}]},
    {"name": "Borehole", "kind": "shop",
     "jobs": [{"name": "fill the tank", "watts": 750, "hours": 3}]},
    {"name": "Tunde's welding", "kind": "shop",
     "jobs": [{"name": "gate", "watts": 3000, "hours": 2, "from": 8, "to": 11}]},
    {"name": "Adeyemi", "kind": "home", "extra": [{"watts": 120, "from": 18, "to": 23}, {"watts": 45, "from": 23, "to": 6}]},
    {"name": "Bello", "kind": "home", "days_cut": 3, "extra": [{"watts": 120, "from": 18, "to": 23}, {"watts": 45, "from": 23, "to": 6}]},
    {"name": "Danjuma", "kind": "home", "days_cut": 1, "extra": [{"watts": 200, "from": 17, "to": 22}]},
    {"name": "Eze", "kind": "home", "extra": [{"watts": 20, "from": 19, "to": 22}]},
    {"name": "Okafor", "kind": "home"}
  ]
}
