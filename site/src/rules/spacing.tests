fn centers(wanted: List<Int>) -> List<Int> {
  spread(wanted.map(center => Label { center, reach: 10 }), 0, 100).map(label => label.center)
}

test centers {
  []           => []
  [10, 30, 90] => [10, 30, 90]
  [48, 52, 90] => [40, 60, 90]
  [50, 50, 50] => [30, 50, 70]
  [0, 5, 70]   => [10, 30, 70]
  [10, 95, 99] => [10, 70, 90]
}

test "a narrow label needs less room than a wide one" {
  moved = spread([Label { center: 50, reach: 2 }, Label { center: 50, reach: 10 }], 0, 100)
  expect moved.map(label => label.center) == [44, 56]
}
