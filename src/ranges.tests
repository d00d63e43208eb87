type Number = Int where 0 <= it < 30
type Width = Int where 1 <= it <= 4
type Change = add(Number, Width) | remove(Number, Width)

fn Ranges.numbers(self) -> List<Int> { List.filled_by(40, at => at).filter(at => @has(at)) }

fn Ranges.is_tidy(self) -> Bool {
  every at, span in @spans {
    span.first < span.end and (at == 0 or @spans[at - 1].end < span.first)
  }
}

fn make(changes: [Change]) -> Ranges {
  var ranges = Ranges(), model = Set<Int>()
  for change in changes {
    match change {
      :add(first, width) => {
        ranges.add(first, first + width)
        for number in first..first + width { model.add(number) }
      }
      :remove(first, width) => {
        ranges.remove(first, first + width)
        for number in first..first + width { model.swap_remove(number) }
      }
    }

    expect ranges.is_tidy() and ranges.numbers() == model.keys().sorted()
    expect ranges.count() == model.size
  }

  ranges
}

test "ranges hold what a set would, in as few spans as they can" (
  changes: List<Change>,
  others: List<Change>,
) {
  (one, other) = (make(changes), make(others))
  expect one.union(other).is_tidy() and one.union(other) == other.union(one)
}

test "widened ranges fit, and lose no number" (changes: List<Change>, max_spans: Width) {
  ranges = make(changes)
  widened = ranges.widened(max_spans)
  expect widened.is_tidy() and widened.spans.size == min(ranges.spans.size, max_spans)
  expect widened.union(ranges) == widened
}

expect make([:add(3, 1), :add(20, 3), :add(5, 1)]).text() == "3, 5, 20-22"
expect make([:add(3, 1), :add(20, 3), :add(5, 1)]).widened(2).text() == "3-5, 20-22"
