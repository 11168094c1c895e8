{
  "ducts": [
    {"name": "main", "into": "fans", "min_flow": 2500},
    {"name": "east", "into": "main", "min_flow": 1400},
    {"name": "west", "into": "main", "min_flow": 2000},
    {"name": "saw-drop", "into": "east", "min_flow": 1000}
  ],
  "machines": [
    {"name": "saw", "duct": "saw-drop", "flow": 1200, "clear_seconds": 10},
    {"name": "sander", "duct": "east", "flow": 800, "clear_seconds": 20},
    {"name": "planer", "duct": "west", "flow": 2200, "clear_seconds": 10}
  ],
  "extra_gates": [
    {"name": "east-end", "duct": "east", "flow": 600},
    {"name": "main-end", "duct": "main", "flow": 700}
  ],
  "fans": [
    {"name": "small", "capacity": 3000},
    {"name": "large", "capacity": 5000}
  ]
}
