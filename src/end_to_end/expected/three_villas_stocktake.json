{
  "date": "2027-06-10",
  "clean": {"sheet": 0},
  "dirty": {"sheet": 0},
  "away": [],
  "rented": {
    "Azul": {},
    "Brisa": {"sheet": 2}
  }
}
