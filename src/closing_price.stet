// What's charged for a piece that's dirty at the close, if its item has no `closing_wash`.
must only panic explicitly

import ./rules
import ./season { Grams, PieceGrams, Pieces, PriceCents, Season }
import ./timetable

// Whether a laundry's minimum is above its full changeover, which is one stay's linen for every
// villa. `priced_grams` has each item's weight, or none if the laundry has no price for it.
pub fn exceeds_changeover(
  min_grams: Grams,
  priced_grams: [PieceGrams?],
  villas: Map<Text, List<Pieces>>,
) -> Bool {
  require every _, needs in villas { needs.size == priced_grams.size }

  // This counts down, and stops at the minimum, since the whole changeover could overflow.
  var lacking: Int = min_grams
  for _, needs in villas {
    for item, priced in priced_grams {
      if lacking <= 0 { return false }
      if priced is some(grams) { lacking -= needs[item] * grams }
    }
  }

  lacking > 0
}

// Returns the price that the laundries set for an item, or none if none can take it. It's the
// lowest of those that can, but one whose minimum exceeds its changeover only counts if all do.
pub fn set_by_laundries(season: Season, grams: PieceGrams, prices: [PriceCents?]) -> PriceCents? {
  require prices.size == season.laundries.size
  claim if result is some(cents) {
    rules.is_closing_price(cents, season, grams, prices)
  } else {
    every at, price in prices { not rules.can_take(season, at, grams, price) }
  }

  takers = List
    .filled_by(prices.size, at => at)
    .filter(
      at => prices[at] is not none
        and season.laundries[at].daily_grams >= grams
        and timetable.is_reachable(season, at)
    )
  usual = takers.filter(at => not season.laundries[at].min_exceeds_changeover)
  cheapest = usual.min_by(at => prices[at] else 0) else takers.min_by(at => prices[at] else 0)
  prices[try cheapest]
}
