// What a plan costs, in cents.
import ./plan { ItemPlan }
import ./season { Day, Item, PriceCents, Season }

pub data Cost { purchase: Int, washing: Int, rental: Int, closing_wash: Int }

pub fn Cost.total(self) -> Int { @purchase + @washing + @rental + @closing_wash }

// The price of renting one piece for a stay, in which a part of a week counts as a whole one.
pub fn rent_price(item: Item, arrive: Day, depart: Day) -> Int? {
  item.weekly_rent.map(price => price * (depart - arrive).ceil_div(7))
}

// The price of washing a piece that's still dirty when the season closes.
pub fn closing_price(item: Item) -> PriceCents {
  item.wash_prices.filter_map(price => price).min() else panic("some laundry takes each item")
}

pub fn of_item(item: Item, plan: ItemPlan) -> Cost {
  var washing = 0, rental = 0
  for wash in plan.washes {
    price = item.wash_prices[wash.trip.laundry] else panic("the laundry takes this item")
    washing += price * wash.pieces
  }

  for stay in plan.fittings {
    if stay.rented == 0 { continue }
    price = rent_price(item, stay.arrive, stay.depart) else panic("this item is for rent")
    rental += price * stay.rented
  }

  left_dirty = plan.fittings.sum(stay => stay.own) - plan.washes.sum(wash => wash.pieces)
  Cost {
    purchase: item.buy_price * plan.bought,
    washing,
    rental,
    closing_wash: closing_price(item) * left_dirty,
  }
}

pub fn of_season(season: Season, plans: [ItemPlan]) -> Cost {
  var sum = Cost { purchase: 0, washing: 0, rental: 0, closing_wash: 0 }
  for index, plan in plans {
    cost = of_item(season.items[index], plan)
    sum.purchase += cost.purchase
    sum.washing += cost.washing
    sum.rental += cost.rental
    sum.closing_wash += cost.closing_wash
  }

  sum
}
