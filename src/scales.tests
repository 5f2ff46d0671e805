type Light = Int where 1 <= it <= 30
type Limit = Int where 0 <= it <= 100

test "it agrees with a list of every weight that the pieces can make" (
  drawn: [Light?; 3],
  most: Limit,
) {
  weights = drawn.filter_map(weight => weight.map(grams => PieceGrams(grams)))
  var can_make: List<Bool> = [true]
  for total in 1..=most {
    can_make.push(weights.any(weight => weight <= total and can_make[total - weight]))
  }

  for least in 0..=most + 1 {
    expect can_weigh(weights, least, most) == can_make[max(least, 1)..].has(true)
  }
}

test "the heaviest pieces and loads don't overflow" {
  expect can_weigh([100_000, 99_999], least: 1_000_000_000, most: 1_000_000_000)
  expect not can_weigh([100_000, 99_999], least: 999_900_001, most: 999_989_999)
}
