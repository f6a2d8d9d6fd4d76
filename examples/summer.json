{
  "id": "summer",
  "deadline_ms": 2000,
  "day": {
    "demand": [2700, 2500, 2400, 2300, 2300, 2500, 3000, 3600, 4200, 4700, 5100, 5500,
               5800, 6000, 6200, 6200, 5900, 5500, 5000, 4600, 4100, 3700, 3300, 2900],
    "prices": [23, 23, 23, 23, 23, 23, 23, 32, 32, 32, 32, 32,
               45, 45, 45, 45, 45, 45, 32, 32, 32, 32, 23, 23],
    "tank": {"capacity": 12000, "level": 0},
    "chillers": [
      {"name": "A", "capacity": 2000, "min_output": 800, "wh_per_unit": 580, "min_run_hours": 4},
      {"name": "B", "capacity": 2000, "min_output": 800, "wh_per_unit": 620, "min_run_hours": 4,
       "down_hours": [14, 15]},
      {"name": "C", "capacity": 1500, "min_output": 600, "wh_per_unit": 700, "min_run_hours": 3},
      {"name": "D", "capacity": 1000, "min_output": 500, "wh_per_unit": 850, "min_run_hours": 2}
    ]
  }
}
