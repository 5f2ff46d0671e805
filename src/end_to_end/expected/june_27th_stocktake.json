{
  "date": "2027-06-27",
  "clean": {"sheet": 0},
  "dirty": {"sheet": 7},
  "away": [
    {"laundry": "Slow", "back": "2027-06-28", "pieces": {"sheet": 1}}
  ],
  "rented": {
    "Brisa": {}
  }
}
