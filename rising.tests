test "observations are listed by key, and then by age" {
  var prices = RisingMap<Int, Int>.new()
  large = prices.record(2000, :exactly, 900)
  small = prices.record(500, :at_most, 420)
  again = prices.record(500, :at_most, 420)
  expect small == Observation { id: 2, key: 500, relation: :at_most, value: 420 }
  expect prices.observations() == [small, again, large]
  expect prices.size == 3
}
