{
  "opens": "2027-05-29",
  "closes": "2027-10-08",
  "bag_kg": 15,
  "van": {
    "weekdays": ["mon", "tue", "thu", "fri", "sat"],
    "extra_dates": ["2027-08-01", "2027-08-08"],
    "off_dates": ["2027-06-24"]
  },
  "items": {
    "double sheet": {"grams": 750, "owned": 110, "buy": 16.00, "rent_per_week": 4.20},
    "single sheet": {"grams": 500, "owned": 150, "buy": 11.00, "rent_per_week": 3.10},
    "pillowcase": {"grams": 120, "owned": 260, "buy": 3.00},
    "bath towel": {"grams": 550, "owned": 180, "buy": 9.00, "rent_per_week": 2.40},
    "pool towel": {"grams": 700, "owned": 110, "buy": 13.50, "rent_per_week": 3.00}
  },
  "laundries": {
    "Slow": {
      "turnaround_days": 3,
      "kg_per_day": 110,
      "closed_weekdays": ["sun"],
      "closed_dates": ["2027-06-24", "2027-08-16"],
      "prices": {"double sheet": 1.10, "single sheet": 0.85, "pillowcase": 0.30, "bath towel": 0.65, "pool towel": 0.80}
    },
    "Express": {
      "turnaround_days": 1,
      "kg_per_day": 40,
      "prices": {"double sheet": 2.10, "single sheet": 1.60, "pillowcase": 0.55, "bath towel": 1.25, "pool towel": 1.60}
    }
  },
  "villas": {
    "Adelfa": {"double sheet": 4, "single sheet": 4, "pillowcase": 6, "bath towel": 6, "pool towel": 6},
    "Almendro": {"double sheet": 2, "single sheet": 8, "pillowcase": 6, "bath towel": 6, "pool towel": 6},
    "Azahar": {"double sheet": 4, "single sheet": 8, "pillowcase": 8, "bath towel": 8, "pool towel": 8},
    "Brisa": {"double sheet": 4, "single sheet": 4, "pillowcase": 6, "bath towel": 6, "pool towel": 6},
    "Buganvilla": {"double sheet": 4, "single sheet": 4, "pillowcase": 6, "bath towel": 6, "pool towel": 6},
    "Cala": {"double sheet": 4, "single sheet": 4, "pillowcase": 6, "bath towel": 6, "pool towel": 6},
    "Coral": {"double sheet": 4, "single sheet": 4, "pillowcase": 6, "bath towel": 6, "pool towel": 6},
    "Duna": {"double sheet": 6, "single sheet": 4, "pillowcase": 8, "bath towel": 8, "pool towel": 8},
    "Faro": {"double sheet": 4, "single sheet": 8, "pillowcase": 8, "bath towel": 8, "pool towel": 8},
    "Gaviota": {"double sheet": 4, "single sheet": 4, "pillowcase": 6, "bath towel": 6, "pool towel": 6},
    "Higuera": {"double sheet": 4, "single sheet": 8, "pillowcase": 8, "bath towel": 8, "pool towel": 8},
    "Jazmín": {"double sheet": 4, "single sheet": 4, "pillowcase": 6, "bath towel": 6, "pool towel": 6},
    "Levante": {"double sheet": 2, "single sheet": 8, "pillowcase": 6, "bath towel": 6, "pool towel": 6},
    "Limonero": {"double sheet": 6, "single sheet": 8, "pillowcase": 10, "bath towel": 10, "pool towel": 10},
    "Marina": {"double sheet": 6, "single sheet": 8, "pillowcase": 10, "bath towel": 10, "pool towel": 10},
    "Mirador": {"double sheet": 4, "single sheet": 8, "pillowcase": 8, "bath towel": 8, "pool towel": 8},
    "Naranjo": {"double sheet": 6, "single sheet": 8, "pillowcase": 10, "bath towel": 10, "pool towel": 10},
    "Olivo": {"double sheet": 6, "single sheet": 8, "pillowcase": 10, "bath towel": 10, "pool towel": 10},
    "Palmera": {"double sheet": 4, "single sheet": 4, "pillowcase": 6, "bath towel": 6, "pool towel": 6},
    "Romero": {"double sheet": 6, "single sheet": 8, "pillowcase": 10, "bath towel": 10, "pool towel": 10}
  }
}
