{
  "id": "replan",
  "deadline_ms": 2000,
  "day": {
    "demand": [5100, 5500, 5800, 6000, 6200, 6200, 5900, 5500, 5000, 4600, 4100, 3700, 3300, 2900],
    "prices": [32, 32, 45, 45, 45, 45, 45, 45, 32, 32, 32, 32, 23, 23],
    "open_end": true,
    "tank": {"capacity": 12000, "level": 12000, "reserve": 3000},
    "chillers": [
      {"name": "A", "capacity": 2000, "min_output": 800, "wh_per_unit": 580, "min_run_hours": 4,
       "running_hours": 10},
      {"name": "B", "capacity": 2000, "min_output": 800, "wh_per_unit": 620, "min_run_hours": 4,
       "running_hours": 10, "down_hours": [4, 5]},
      {"name": "C", "capacity": 1500, "min_output": 600, "wh_per_unit": 700, "min_run_hours": 3,
       "running_hours": 1},
      {"name": "D", "capacity": 1000, "min_output": 500, "wh_per_unit": 850, "min_run_hours": 2}
    ]
  }
}
