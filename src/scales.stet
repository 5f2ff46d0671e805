// What whole pieces can add up to.
import ./season { Grams, PieceGrams }

// Whether one or more pieces, any number of each of these weights, can weigh from `least` to
// `most`.
pub fn can_weigh(weights: [PieceGrams], least: Grams, most: Grams) -> Bool {
  step = weights.min() else return false

  // Lightest pieces can be added to any mix. So it's enough to know the lightest mix that leaves
  // each remainder when it's divided by their weight.
  var lightest = List<Int>.filled(step, most + 1)
  lightest[0] = 0
  for weight in weights {
    for first in 0..step.gcd(weight) {
      // Adding this weight goes through a cycle of remainders. Twice round covers any start.
      var from = first
      for _ in 0..2 * step / step.gcd(weight) {
        to = (from + weight) % step
        lightest[to] = min(lightest[to], lightest[from] + weight)
        from = to
      }
    }
  }

  lightest.any(grams => grams + max(max(least, 1) - grams, 0).round_up(step) <= most)
}

// So many `pieces` of one weight, which could be up to `at_hand`. A mix has a heap for each item.
pub data Heap { grams: PieceGrams, pieces: Int, at_hand: Int } where 0 <= pieces <= at_hand

// Adds pieces to the heap at this position, or takes them off if `pieces` is negative.
data Change { heap: Size, pieces: Int }

// This is every weight that's too light for a minimum of 1,000 kg. It bounds the time and memory
// that a heavier mix can take.
const max_weights_tried = 1_000_000

type TooManyWeights {}

fn weight(heaps: [Heap]) -> Int { heaps.sum(heap => heap.pieces * heap.grams) }

// Makes the changes that lead to this weight. `last_changes` has the last one for each weight.
fn changed_to(grams: Int, heaps: [Heap], last_changes: Map<Int, Change?>) -> List<Heap> {
  var pieces = heaps.map(heap => heap.pieces), left = grams
  while last_changes[left] is some(last) {
    pieces[last.heap] += last.pieces
    left -= last.pieces * heaps[last.heap].grams
  }

  List.filled_by(heaps.size, at => Heap { ..heaps[at], pieces: pieces[at] })
}

// Tries each weight that a light mix can be given, by changing no heap by over `reach` pieces.
fn mix_within(reach: Int, heaps: [Heap], least: Grams, most: Grams) -> List<Heap>? {
  // Pieces come off first, so that a weight above `most` is never on the way to an answer.
  widest = List.filled_by(heaps.size, at => Change { heap: at, pieces: -heaps[at].pieces })
    + List.filled_by(heaps.size, at => Change {
      heap: at,
      pieces: heaps[at].at_hand - heaps[at].pieces,
    })

  var last_changes = Map<Int, Change?>()
  last_changes[weight(heaps)] = none
  for change in widest {
    for from in last_changes.keys() {
      for count in 1..=min(change.pieces.abs(), reach) {
        pieces = count * change.pieces.sign()
        grams = from + pieces * heaps[change.heap].grams

        // A weight that's already known has its own turn as `from`, and gets further.
        if grams > most or last_changes.has(grams) { break }
        if last_changes.size > max_weights_tried { fail TooManyWeights {} }
        last_changes[grams] = Change { ..change, pieces }
        if grams >= least { return changed_to(grams, heaps, last_changes) }
      }
    }
  }

  none
}

// Returns a mix that's much like this one, but weighs from `least` to `most`. If `least` is at
// most 1,000 kg, it only returns none where no mix of the pieces at hand would do.
pub fn mix(take heaps: List<Heap>, least: Grams, most: Grams) -> List<Heap>? {
  require weight(heaps) <= most, least > 0

  lacking = least - weight(heaps)
  if lacking <= 0 { return heaps }
  spare = heaps.sum(heap => (heap.at_hand - heap.pieces) * heap.grams)
  weights = heaps.filter(heap => heap.at_hand > 0).map(heap => heap.grams)
  if spare < lacking or not can_weigh(weights, least, most) { return none }

  // Each heap gives the same share of its spare pieces, rounded down.
  for edit heap in heaps {
    heap.pieces += (heap.at_hand - heap.pieces) * lacking / spare
  }

  if weight(heaps) >= least { return heaps }

  var reach = 1
  loop {
    found = mix_within(reach, heaps, least, most) catch _ { return none }
    has_tried_all = heaps.all(heap => min(heap.at_hand, most / heap.grams) <= reach)
    if found is not none or has_tried_all { return found }
    reach *= 2
  }
}
