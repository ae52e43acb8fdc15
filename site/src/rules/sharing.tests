fn on_keys(notes: [(Int, Int)]) -> List<Press> { notes.map(((key, pitch)) => Press { key, pitch }) }

// Each row's key, and the pitch that it's given.
fn tuned(notes: List<(Int, Int)>, tolerance: Tolerance) -> List<(Int, Int)> {
  rows(on_keys(notes), tolerance).map(row => (row.key, row.pitch))
}

test tuned {
  [], 0                                    => []
  [(300, 310), (300, 290)], 10             => []
  [(300, 311), (300, 295)], 10             => [(300, 303)]
  [(300, 289), (300, 300)], 10             => [(300, 294)]
  [(-200, -156), (-200, -155)], 10         => [(-200, -156)]
  [(300, 342), (300, 341), (300, 332)], 10 => [(300, 337)]
  [(1000, 1044), (0, 0), (300, 342)], 0    => [(300, 342), (1000, 1044)]
}

// Each key that's fought over, and how many cents it would have to cover.
fn fought_over(notes: List<(Int, Int)>, tolerance: Tolerance) -> List<(Int, Int)> {
  clashes(on_keys(notes), tolerance).map(reach => (reach.key, reach.span()))
}

test fought_over {
  [], 0                                       => []
  [(300, 342), (300, 322)], 10                => []
  [(300, 342), (300, 330), (300, 321)], 10    => [(300, 21)]
  [(300, 342), (1500, 1500)], 10              => []
  [(400, 401), (0, 3), (400, 400), (0, 0)], 0 => [(0, 3), (400, 1)]
}
