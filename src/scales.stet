// What whole pieces can add up to.
import ./season { Grams, PieceGrams }

// Whether one or more pieces, any number of each of these weights, can weigh from `least` to
// `most`.
pub fn can_weigh(weights: [PieceGrams], least: Grams, most: Grams) -> Bool {
  step = weights.min() else return false

  // Lightest pieces can be added to any load. So it's enough to know the lightest load that leaves
  // each remainder when it's divided by their weight.
  var lightest = List<Int>.filled(step, most + 1)
  lightest[0] = 0
  for weight in weights {
    for first in 0..step.gcd(weight) {
      // Adding this weight goes through a cycle of remainders. Twice round covers any start.
      var from = first
      for _ in 0..2 * step / step.gcd(weight) {
        to = (from + weight) % step
        lightest[to] = min(lightest[to], lightest[from] + weight)
        from = to
      }
    }
  }

  lightest.any(grams => grams + max(max(least, 1) - grams, 0).round_up(step) <= most)
}
