{
  "date": "2027-06-05",
  "clean": {"sheet": 4},
  "dirty": {"sheet": 0},
  "away": [],
  "rented": {}
}
