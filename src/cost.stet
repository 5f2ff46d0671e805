// What a plan costs, in cents.
import ./audit { Approved }
import ./plan { ItemPlan }
import ./rules
import ./season { Day, Item, Season }

pub data Cost { purchase: Int, washing: Int, rental: Int, closing_wash: Int }

pub fn Cost.total(self) -> Int { @purchase + @washing + @rental + @closing_wash }

// Each part is what the rules charge for it, and together they're the whole cost.
pub spec fn is_true_cost(cost: Cost, season: Season, plans: [ItemPlan]) -> Bool {
  items = range_list(0, min(plans.size, season.items.size))
  cost.purchase == items.sum(at => rules.purchase_cost(season.items[at], plans[at]))
    and cost.washing == items.sum(at => rules.washing_cost(season.items[at], plans[at]))
    and cost.rental == items.sum(at => rules.rental_cost(season.items[at], plans[at]))
    and cost.closing_wash == items.sum(at => rules.closing_cost(season.items[at], plans[at]))
    and cost.purchase + cost.washing + cost.rental + cost.closing_wash
      == rules.total_cost(season, plans)
}

// The price of renting one piece for a stay, in which a part of a week counts as a whole one.
pub fn rent_price(item: Item, arrive: Day, depart: Day) -> Int? {
  require arrive < depart
  claim (result is none) == (item.weekly_rent is none)
  claim if result is some(price) { price == rules.rent(item, arrive, depart) }

  item.weekly_rent.map(price => price * (depart - arrive).ceil_div(7))
}

pub fn of_item(item: Item, plan: ItemPlan) -> Cost {
  claim result.purchase == rules.purchase_cost(item, plan)
  claim result.washing == rules.washing_cost(item, plan)
  claim result.rental == rules.rental_cost(item, plan)
  claim result.closing_wash == rules.closing_cost(item, plan)

  var washing = 0, rental = 0
  for wash in plan.washes {
    price = item.wash_prices[wash.trip.laundry] else panic("the laundry takes this item")
    washing += price * wash.pieces
  }

  for stay in plan.fittings {
    if stay.rented == 0 { continue }
    price = rent_price(item, stay.arrive, stay.depart) else panic("this item is for rent")
    rental += price * stay.rented
  }

  soiled = item.start.unwashed() + plan.fittings.sum(stay => stay.own)
  left_dirty = soiled - plan.washes.sum(wash => wash.pieces)
  Cost {
    purchase: item.buy_price * plan.bought,
    washing,
    rental,
    closing_wash: item.closing_price * left_dirty,
  }
}

pub fn of_season(season: Season, plans: [ItemPlan]) -> Cost {
  require plans.size == season.items.size
  claim is_true_cost(result, season, plans)

  var sum = Cost { purchase: 0, washing: 0, rental: 0, closing_wash: 0 }
  for index, plan in plans {
    cost = of_item(season.items[index], plan)
    sum.purchase += cost.purchase
    sum.washing += cost.washing
    sum.rental += cost.rental
    sum.closing_wash += cost.closing_wash
  }

  sum
}

// The closing wash is for just the pieces that the last day's counts show as dirty, so leaving the
// washing undone never earns a credit.
pub proof fn closing_wash_is_for_dirty_pile(approved: Approved, item: Size) {
  require item < approved.season.items.size
  claim rules.closing_cost(approved.season.items[item], approved.plans[item])
    == approved.season.items[item].closing_price
      * approved.counts[item][approved.season.day_count - 1].dirty

  start = approved.season.items[item].start
  plan = approved.plans[item]
  last = approved.season.day_count - 1
  prove rules.soiled_by(start, last) == rules.unwashed(start)
  prove rules.stripped_by(plan.fittings, last) == plan.fittings.sum(stay => stay.own)
  prove rules.sent_by(plan.washes, last) == plan.washes.sum(wash => wash.pieces)
}
