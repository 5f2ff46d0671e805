{
  "date": "2027-06-12",
  "clean": {"sheet": 0},
  "dirty": {"sheet": 0},
  "away": [
    {"laundry": "Slow", "back": "2027-06-14", "pieces": {"sheet": 1}}
  ],
  "rented": {
    "Adelfa": {"sheet": 1},
    "Azul": {"sheet": 1},
    "Brisa": {}
  }
}
