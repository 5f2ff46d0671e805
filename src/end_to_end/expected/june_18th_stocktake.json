{
  "date": "2027-06-18",
  "clean": {"sheet": 0, "towel": 1},
  "dirty": {"sheet": 2, "towel": 1},
  "away": [
    {"laundry": "Express", "back": "2027-06-18", "pieces": {"sheet": 2, "towel": 1}},
    {"laundry": "Slow", "back": "2027-06-21", "pieces": {"towel": 1}}
  ],
  "rented": {
    "Azul": {"sheet": 3},
    "Brisa": {"sheet": 2}
  }
}
