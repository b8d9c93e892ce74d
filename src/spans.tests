// The longest span of a shelf that runs from 100 to 200.
fn span_over(supports: [(Length, Length)]) -> Int? {
  longest_span(Extent { low: 100, high: 200 }, supports.map(((low, high)) => Extent { low, high }))
}

test "a span is the clear stretch between supports, in whatever order they come" {
  expect span_over([]) is none
  expect span_over([(90, 100), (200, 210)]) == 100
  expect span_over([(200, 210), (130, 140), (90, 100)]) == 60
  expect span_over([(90, 100), (90, 100), (120, 180), (130, 140), (200, 210)]) == 20
  expect span_over([(50, 250)]) == 0
}

test "an overhang counts double" {
  expect span_over([(90, 100)]) == 200
  expect span_over([(140, 150), (190, 200)]) == 80
}
