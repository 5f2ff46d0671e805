// Finds the cheapest plan for one item, as a minimum-cost flow.
//
// Each day has a shelf and a dirty pile. A stay takes pieces from the shelf of its first day, and
// adds as many to the pile of the morning after its last, so the flow has to carry them from piles
// back to shelves. It can do that in three ways:
// - by a trip to a laundry
// - from the stay's own pile straight back to its own shelf, which stands for renting
// - through the stock, from the season's end to its start, as each clean or bought piece does once.
//
// A piece that starts dirty, away or in use joins at its pile or shelf, and leaves from the stock.
import graph
import ./cost
import ./floor { Worth }
import ./plan { Fitting, ItemPlan, Wash }
import ./season { Day, Item, Season, Start, max_pieces }
import ./timetable { Trip }

// The flow's costs are in ticks. A cent has more ticks than a season has days, so a tick for each
// day in the dirty pile only settles ties between plans that cost the same.
pub const ticks_per_cent = 1000

pub const units_per_tick = floor.units_per_cent / ticks_per_cent

// `purchase`, `rentals`, `washes` and `top_ups` have the numbers of the edges that a plan is read
// from.
type Circuit {
  day_count: Int,
  demand: Int = 0,
  purchase: Size = 0,
  rentals: List<((Day, Day), Size)> = [],
  washes: List<(Trip, Size)> = [],
  top_ups: List<(Wash, Size)> = [],
  ends: List<(Int, Int)> = [],
  capacities: List<u32> = [],
  costs: List<u32> = [],
}

const source = 0
const sink = 1
const stock = 2

// No flow fills an edge with this capacity, which is above all the needs and all the stock.
const unlimited = 2 * max_pieces + 1

fn shelf(day: Int) -> Int { 3 + 2 * day }
fn pile(morning: Int) -> Int { 4 + 2 * morning }

// Returns the new edge's number.
fn Circuit.connect(edit self, from: Int, to: Int, most: Int = unlimited, ticks: Int = 0) -> Size {
  @ends.push((from, to))
  @capacities.push(u32(most))
  @costs.push(u32(ticks))
  @ends.size - 1
}

// Adds the pieces that aren't on the shelf at the start.
fn Circuit.add_start(edit self, start: Start) {
  var joining = Map.of_pairs([(pile(0), Int(start.dirty))])
  for load in start.away { joining.get_or_insert(shelf(load.back), 0) += load.pieces }
  for stay in start.in_use { joining.get_or_insert(pile(stay.depart + 1), 0) += stay.own }

  for node, pieces in joining {
    if pieces == 0 { continue }
    @demand += pieces
    _ = @connect(source, node, pieces)
    _ = @connect(stock, sink, pieces)
  }
}

// Takes this wash as made. Each piece that it can't have is carried back, for these ticks.
fn Circuit.add_top_up(edit self, wash: Wash, missed_ticks: Int) {
  @demand += wash.pieces
  _ = @connect(pile(wash.trip.sent), sink, wash.pieces)
  _ = @connect(source, shelf(wash.trip.back), wash.pieces)
  missed = @connect(shelf(wash.trip.back), pile(wash.trip.sent), wash.pieces, missed_ticks)
  @top_ups.push((wash, missed))
}

// Returns the number of pieces on each edge.
fn Circuit.solve(self) -> List<u32> {
  network = graph.Network.from_edges(pile(@day_count) + 1, @ends) else panic("the nodes exist")
  network.min_cost_flow(source, sink, @capacities, @costs, @demand).edge_flows
}

// Returns how many ticks more a piece is worth at each node than in the stock. These are distances
// along the changes that could still be made to the cheapest flow.
fn Circuit.node_worths(self) -> List<Int> {
  var ends = List<(Int, Int)>(), costs = List<i32>()
  for edge, flow in @solve() {
    (from, to) = @ends[edge]
    if from == source or to == sink { continue }

    if flow < @capacities[edge] {
      ends.push((from, to))
      costs.push(i32(@costs[edge]))
    }

    if flow > 0 {
      ends.push((to, from))
      costs.push(-i32(@costs[edge]))
    }
  }

  nodes = List.filled_by(pile(@day_count) + 1, node => node)
  network = graph.Network.from_edges(nodes.size, ends) else panic("the nodes exist")
  paths = network.bellman_ford(nodes, costs) catch _ { panic("no change makes the flow cheaper") }
  distances = nodes.map(node => paths.cost(node) else panic("every node is a start"))
  distances.map(distance => distance - distances[stock])
}

// Stays with the same dates are alike to the flow, so they share their edges.
fn needs_by_dates(season: Season, index: Size) -> Map<(Day, Day), Int> {
  var needs = Map<(Day, Day), Int>()
  for stay in season.stays {
    needs.get_or_insert((stay.arrive, stay.depart), 0) += stay.needs[index]
  }

  needs
}

// Gives the rented pieces to the first stays with those dates, so that few villas get any.
fn fittings(season: Season, index: Size, take to_rent: Map<(Day, Day), Int>) -> List<Fitting> {
  var result = List<Fitting>()
  for stay in season.stays {
    edit left = to_rent.get_or_insert((stay.arrive, stay.depart), 0)
    rented = min(left, stay.needs[index])
    left -= rented
    result.push(Fitting {
      arrive: stay.arrive,
      depart: stay.depart,
      own: stay.needs[index] - rented,
      rented,
    })
  }

  result
}

// Returns the cheapest plan for an item, if `room` says how many grams of it each trip can take.
// Of those that cost the same, it's the one that washes soonest.
pub fn cheapest(season: Season, index: Size, trips: [Trip], room: [Int]) -> ItemPlan {
  no_tolls = List.filled(trips.size, 0)
  plan_by_flow(season, index, build(season, index, trips, room, no_tolls, dirty_day_ticks: 1))
}

// Returns the cheapest plan that also sends `wanted` grams on each trip, or as much of that as the
// item has room and dirty pieces for.
pub fn cheapest_with_top_ups(
  season: Season,
  index: Size,
  trips: [Trip],
  room: [Int],
  wanted: [Int],
) -> ItemPlan {
  item = season.items[index]
  var top_ups = List<Wash>(), room_left = copy room
  for at, trip in trips {
    pieces = min(wanted[at].ceil_div(item.grams), room[at] / item.grams)
    if pieces == 0 or item.wash_prices[trip.laundry] is none { continue }
    top_ups.push(Wash { trip, pieces })
    room_left[at] -= pieces * item.grams
  }

  no_tolls = List.filled(trips.size, 0)
  var circuit = build(season, index, trips, room_left, no_tolls, dirty_day_ticks: 1)

  // Missing a piece costs more than buying one to use and wash.
  missed_ticks = (item.closing_price + item.buy_price + 1) * ticks_per_cent
  for wash in top_ups { circuit.add_top_up(wash, missed_ticks) }
  plan_by_flow(season, index, circuit)
}

// Returns the cheapest plan if each trip also charged a toll, in ticks for each piece. It settles
// no ties, since a tick for that could outweigh a difference in tolls.
pub fn cheapest_with_tolls(
  season: Season,
  index: Size,
  trips: [Trip],
  room: [Int],
  tolls: [Int],
) -> ItemPlan {
  plan_by_flow(season, index, build(season, index, trips, room, tolls, dirty_day_ticks: 0))
}

// Returns what a piece of the item is worth on each day, if each trip charges these tolls.
pub fn worth(season: Season, index: Size, trips: [Trip], room: [Int], tolls: [Int]) -> Worth {
  circuit = build(season, index, trips, room, tolls, dirty_day_ticks: 0)
  ticks = circuit.node_worths()
  closing_ticks = season.items[index].closing_price * ticks_per_cent
  mornings = season.day_count + 1
  Worth {
    clean: List.filled_by(mornings, day => ticks[shelf(day)] * units_per_tick),
    dirty: List.filled_by(mornings, day => (ticks[pile(day)] + closing_ticks) * units_per_tick),
  }
}

fn plan_by_flow(season: Season, index: Size, circuit: Circuit) -> ItemPlan {
  flows = circuit.solve()
  washes = circuit.washes.map(((trip, edge)) => Wash { trip, pieces: flows[edge] })
    + circuit.top_ups.map(((wash, missed)) => Wash { ..wash, pieces: wash.pieces - flows[missed] })
  ItemPlan {
    bought: flows[circuit.purchase],
    fittings: fittings(
      season,
      index,
      Map.of(circuit.rentals, ((dates, edge)) => (dates, Int(flows[edge]))),
    ),
    washes: washes.filter(wash => wash.pieces > 0),
  }
}

fn build(
  season: Season,
  index: Size,
  trips: [Trip],
  room: [Int],
  tolls: [Int],
  dirty_day_ticks: Int,
) -> Circuit {
  require room.size == trips.size, tolls.size == trips.size

  item = season.items[index]
  var circuit = Circuit { day_count: season.day_count }
  for day in 0..season.day_count {
    _ = circuit.connect(shelf(day), shelf(day + 1))
    _ = circuit.connect(pile(day), pile(day + 1), ticks: dirty_day_ticks)
  }

  closing_ticks = item.closing_price * ticks_per_cent
  _ = circuit.connect(pile(season.day_count), stock, ticks: closing_ticks)
  _ = circuit.connect(shelf(season.day_count), stock)
  _ = circuit.connect(stock, shelf(0), item.start.clean)
  circuit.purchase = circuit.connect(stock, shelf(0), ticks: item.buy_price * ticks_per_cent)
  circuit.add_start(item.start)

  // Nothing that's dearer than one more piece is worth an edge, which keeps the costs in an i32.
  new_piece_ticks = closing_ticks + item.buy_price * ticks_per_cent

  for (arrive, depart), need in needs_by_dates(season, index) {
    circuit.demand += need
    _ = circuit.connect(shelf(arrive), sink, need)
    _ = circuit.connect(source, pile(depart + 1), need)
    ticks = (cost.rent_price(item, arrive, depart) else continue) * ticks_per_cent
    if ticks > new_piece_ticks { continue }
    edge = circuit.connect(pile(depart + 1), shelf(arrive), need, ticks)
    circuit.rentals.push(((arrive, depart), edge))
  }

  for at, trip in trips {
    ticks = (item.wash_prices[trip.laundry] else continue) * ticks_per_cent + tolls[at]
    if ticks > new_piece_ticks { continue }
    edge = circuit.connect(pile(trip.sent), shelf(trip.back), room[at] / item.grams, ticks)
    circuit.washes.push((trip, edge))
  }

  circuit
}
