// Small seasons, and the helpers that several modules' tests share.
import time
import ./plan { ItemPlan }
import ./season { Day, DayCount, Grams, Item, Laundry, Pieces, Season, Start, Stay }

// Sheets of 1 kg cost 10.00 to buy, 4.00 a week to rent, 1.00 to wash slowly and 2.00 by express.
// One that's dirty at the close costs 1.00. The season opens on a Saturday. The van runs, and the
// laundries are open, every day.
pub fn plain_season(day_count: DayCount, owned: Pieces, take stays: List<Stay>) -> Season {
  every_day = List.filled(day_count, true)
  sheet = Item {
    name: "sheet",
    grams: 1000,
    owned,
    start: Start { clean: owned },
    buy_price: 1000,
    weekly_rent: 400,
    wash_prices: [100, 200],
    closing_price: 100,
  }

  Season {
    opens: time.Date.of(2027, 6, 5) else panic("that's a date"),
    day_count,
    bag_grams: 4000,
    van_runs: every_day,
    items: [sheet],
    laundries: [
      Laundry { name: "slow", turnaround: 4, daily_grams: 100_000, is_open: every_day },
      Laundry { name: "express", turnaround: 1, daily_grams: 100_000, is_open: every_day },
    ],
    stays,
  }
}

pub fn stay(arrive: Day, depart: Day, sheets: Pieces) -> Stay {
  Stay { villa: "Azul", arrive, depart, needs: [sheets] }
}

// Returns the season with one more item, of which each stay needs as many as of the first.
pub fn with_item(season: Season, item: Item) -> Season {
  Season {
    ..season,
    items: season.items + [item],
    stays: season.stays.map(booked => Stay { ..booked, needs: booked.needs + [booked.needs[0]] }),
  }
}

// Returns a season that has two laundries, with these minimums at the first and the second.
pub fn with_minimums(take season: Season, slow: Grams, express: Grams) -> Season {
  season.laundries[0].min_grams = slow
  season.laundries[1].min_grams = express
  season
}

// Returns each wash as its laundry, the day that it's sent, and its pieces.
pub fn sends(plan: ItemPlan) -> List<(Int, Int, Int)> {
  plan.washes.map(wash => (Int(wash.trip.laundry), Int(wash.trip.sent), Int(wash.pieces)))
}

// This has every field that an agency's file can have. The season opens on a Saturday.
pub const small_agency = """
  \{
    "opens": "2027-06-05",
    "closes": "2027-06-21",
    "bag_kg": 4.5,
    "van": \{
      "weekdays": ["mon", "wed", "fri", "sat"],
      "extra_dates": ["2027-06-13"],
      "off_dates": ["2027-06-09"]
    },
    "items": \{
      "sheet": \{"grams": 800, "owned": 8, "buy": 12.50, "rent_per_week": 3.00},
      "towel": \{"grams": 500, "owned": 6, "buy": 6.00, "closing_wash": 0.5}
    },
    "laundries": \{
      "Slow": \{
        "turnaround_days": 3,
        "kg_per_day": 20, "min_kg": 0,
        "closed_weekdays": ["sun"],
        "closed_dates": ["2027-06-16"],
        "prices": \{"sheet": 0.90, "towel": 0.50}
      },
      "Express": \{"turnaround_days": 1, "kg_per_day": 2.5, "prices": \{"sheet": 2.00}}
    },
    "villas": \{"Azul": \{"sheet": 4, "towel": 6}, "Brisa": \{"sheet": 6}}
  }
  """

// These are for `small_agency`.
pub const small_bookings = """
  villa,arrive,depart
  Azul,2027-06-05,2027-06-07
  Brisa,2027-06-05,2027-06-12
  Azul,2027-06-12,2027-06-14
  Brisa,2027-06-14,2027-06-19
  Azul,2027-06-19,2027-06-21
  """
