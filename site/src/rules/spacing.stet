// Moves the labels in a row apart, so that none prints over another.

// A label takes up `reach` on each side of its center, which includes its share of the space
// between neighbors.
pub data Label { center: Int, reach: Size }

// Where to center each label, in a row that runs from `low` to `high`.
pub fn spread(labels: [Label], low: Int, high: Int) -> List<Label> {
  claim has_same_sizes(result, labels)
  claim is_spaced(result)
  claim if total_width(labels) <= high - low { is_within(result, low, high) }
  claim if is_spaced(labels) and is_within(labels, low, high) { result == labels }

  // Going halfway down first makes a crowd open out on both sides.
  lowered = push_down(labels, high)
  halfway = List.filled_by(labels.size, i => Label {
    ..labels[i],
    center: (labels[i].center + lowered[i].center) / 2,
  })

  push_down(push_up(halfway, low), high)
}

fn push_up(labels: [Label], low: Int) -> List<Label> {
  spec has_room = is_spaced(labels) and every label in labels { low <= left(label) }
  claim has_same_sizes(result, labels) and is_spaced(result)
  claim every label in result { low <= left(label) }
  claim if has_room { result == labels }

  var moved = labels.list(), edge = low
  for i in 0..labels.size {
    invariant edge == if i == 0 { low } else { right(moved[i - 1]) }

    moved[i].center = max(moved[i].center, edge + moved[i].reach)
    edge = moved[i].center + moved[i].reach
  }

  moved
}

fn push_down(labels: [Label], high: Int) -> List<Label> {
  spec has_room = is_spaced(labels) and every label in labels { right(label) <= high }
  claim has_same_sizes(result, labels) and is_spaced(result)
  claim every label in result { right(label) <= high }
  claim if has_room { result == labels }
  claim if is_spaced(labels) {
    every i in 0..labels.size {
      left(result[i]) >= min(left(labels[i]), high - total_width(labels))
    }
  }

  var moved = labels.list(), edge = high
  for i in reverse 0..labels.size {
    invariant edge == if i == labels.size { high } else { left(moved[i]) }
    invariant if is_spaced(labels) {
      every done in i..labels.size {
        left(moved[done]) >= min(left(labels[done]), high - total_width(labels[done..]))
      }
    }

    moved[i].center = min(moved[i].center, edge - moved[i].reach)
    edge = moved[i].center - moved[i].reach
  }

  moved
}

spec fn left(label: Label) -> Int { label.center - label.reach }
spec fn right(label: Label) -> Int { label.center + label.reach }
spec fn total_width(labels: [Label]) -> Int { labels.sum(label => 2 * label.reach) }

spec fn has_same_sizes(moved: [Label], labels: [Label]) -> Bool {
  moved.size == labels.size and every i in 0..labels.size { moved[i].reach == labels[i].reach }
}

spec fn is_spaced(labels: [Label]) -> Bool {
  every i in 1..labels.size { right(labels[i - 1]) <= left(labels[i]) }
}

spec fn is_within(labels: [Label], low: Int, high: Int) -> Bool {
  every label in labels { low <= left(label) and right(label) <= high }
}
