fn on_paper(lower: Jins, upper: Jins) -> List<Int> { Maqam { lower, upper }.scale(:paper).offsets }

test "on paper, the scales are those of the textbooks" {
  expect on_paper(:rast, :rast) == [0, 200, 350, 500, 700, 900, 1050, 1200]
  expect on_paper(:bayati, :nahawand) == [0, 150, 300, 500, 700, 800, 1000, 1200]
  expect on_paper(:hijaz, :rast) == [0, 100, 400, 500, 700, 850, 1000, 1200]
  expect on_paper(:nahawand, :hijaz) == [0, 200, 300, 500, 700, 800, 1100, 1200]
  expect on_paper(:sikah, :hijaz) == [0, 150, 350, 450, 750, 850, 1050, 1200]
}

test "in every scale, each group keeps its own example's intervals" {
  maqam = Maqam { lower: each(Jins.all), upper: each(upper_choices) }
  example = each(Example.all)
  offsets = maqam.scale(example).offsets
  for group in maqam.groups() {
    found = offsets[group.first..=group.last].map(offset => offset - offsets[group.first])
    expect found == jins.offsets(group.jins, example)[..found.size]
  }
}

test "no scale has just one tuning: there are three, and their inner notes slide both ways" {
  maqam = Maqam { lower: each(Jins.all), upper: each(upper_choices) }
  scales = Example.all.map(example => maqam.scale(example))
  expect Set.of(scales.map(scale => scale.offsets)).size == 3
  for scale in scales {
    for degree in 1..=6 {
      (lowest, highest) = scale.reach(degree)
      expect lowest < scale.offsets[degree] < highest
    }
  }
}

test "Sikah's home follows the example's third note of Rast" {
  sikah = Maqam { lower: :sikah, upper: :rast }
  expect Example.all.map(example => sikah.usual_home(example)) == [342, 362, 350]
}
