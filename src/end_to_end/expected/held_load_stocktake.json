{
  "date": "2027-06-12",
  "clean": {"sheet": 0, "towel": 0},
  "dirty": {"sheet": 2, "towel": 2},
  "away": [],
  "rented": {
    "Brisa": {}
  }
}
