type Light = Int where 1 <= it <= 30
type Limit = Int where 0 <= it <= 100

test "it agrees with a list of every weight that the pieces can make" (
  drawn: [Light?; 3],
  most: Limit,
) {
  weights = drawn.filter_map(weight => weight.map(grams => PieceGrams(grams)))
  var can_make: List<Bool> = [true]
  for total in 1..=most {
    can_make.push(weights.any(weight => weight <= total and can_make[total - weight]))
  }

  for least in 0..=most + 1 {
    expect can_weigh(weights, least, most) == can_make[max(least, 1)..].has(true)
  }
}

test "the heaviest pieces and loads don't overflow" {
  expect can_weigh([100_000, 99_999], least: 1_000_000_000, most: 1_000_000_000)
  expect not can_weigh([100_000, 99_999], least: 999_900_001, most: 999_989_999)
}

type Few = Int where 0 <= it <= 9
data DrawnHeap { grams: Light, pieces: Few, spare: Few }

test "a load is mixed from the pieces at hand, unless no mix of them would do" (
  drawn: [DrawnHeap; 3],
  room: Limit,
  leeway: Few,
) {
  heaps = drawn.map(heap => Heap {
    grams: heap.grams,
    pieces: heap.pieces,
    at_hand: heap.pieces + heap.spare,
  })

  var totals = Set.of([0])
  for heap in heaps {
    for total in totals.keys() {
      for pieces in 1..=heap.at_hand { totals.add(total + pieces * heap.grams) }
    }
  }

  most = drawn.sum(heap => heap.pieces * heap.grams) + room
  least = max(most - each(0, leeway), 1)
  found = mix(heaps, least, most)
  expect (found is not none) == totals.any(total => least <= total <= most)

  mixed = found else return
  expect least <= mixed.sum(heap => heap.pieces * heap.grams) <= most
  expect mixed.map(heap => (heap.grams, heap.at_hand))
    == heaps.map(heap => (heap.grams, heap.at_hand))
}

// Returns the pieces in a load of just these grams, which starts with those given.
fn exact_mix(grams: Grams, heaps: [(PieceGrams, Int)], at_hand: Int) -> List<Int>? {
  start = heaps.map(heap => Heap { grams: heap.0, pieces: heap.1, at_hand })
  mix(start, grams, grams).map(mixed => mixed.map(heap => heap.pieces))
}

test "a load changes little if it can, and as much as it has to" {
  expect exact_mix(100_000, [(750, 101), (500, 48)], at_hand: 500) == [102, 47]
  expect exact_mix(99_100, [(997, 99), (991, 0)], at_hand: 100) == [0, 100]
}

test "the heaviest load is mixed, unless there are too many weights to try" {
  pieces = exact_mix(1_000_000_000, [(751, 0), (503, 0), (120, 0)], at_hand: 2_000_000_000)
  expect pieces is some([a, b, c]) and 751 * a + 503 * b + 120 * c == 1_000_000_000
  expect exact_mix(1_000_000_000, [(100_000, 0), (1, 0)], at_hand: 2_000_000_000) is none
}
