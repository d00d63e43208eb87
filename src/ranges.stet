// A set of page numbers that's kept as runs, so that it's small enough for a drive's header.

// From `first`, up to but not including `end`.
pub data Span { first: Int, end: Int }

pub fn Span.has(self, number: Int) -> Bool { @first <= number < @end }

fn Span.reaching(self, other: Span) -> Span {
  Span { first: min(@first, other.first), end: max(@end, other.end) }
}

// The spans are in order, and none is empty or touches another.
pub type Ranges { pub readonly spans: List<Span> = [] }

pub fn Ranges.new() -> Ranges { Ranges {} }

pub fn Ranges.of(first: Int, end: Int) -> Ranges {
  claim every number: Int { result.has(number) == (first <= number < end) }

  Ranges { spans: if first < end { [Span { first, end }] } else { [] } }
}

pub fn Ranges.has(self, number: Int) -> Bool { @spans.any(span => span.has(number)) }
pub fn Ranges.is_empty(self) -> Bool { @spans.is_empty() }
pub fn Ranges.count(self) -> Int { @spans.sum(span => span.end - span.first) }

pub fn Ranges.has_any(self, first: Int, end: Int) -> Bool {
  @spans.any(span => span.first < end and first < span.end)
}

// Returns the first run of numbers that are at least `least`.
pub fn Ranges.first_from(self, least: Int) -> Span? {
  span = try @spans.first_where(span => span.end > least)
  Span { first: max(span.first, least), end: span.end }
}

pub fn Ranges.add(edit self, first: Int, end: Int) {
  require first < end

  claim every number: Int {
    @has(number) == ((old self).has(number) or first <= number < end)
  }

  var added = Span { first, end }, others = List<Span>()
  for at, span in @spans {
    invariant every number: Int {
      (added.has(number) or others.any(other => other.has(number)))
        == (first <= number < end or @spans[..at].any(done => done.has(number)))
    }

    if span.first <= added.end and added.first <= span.end {
      added = added.reaching(span)
    } else {
      others.push(span)
    }
  }

  others.insert(others.count(other => other.first < first), added)
  @spans = others
}

pub fn Ranges.remove(edit self, first: Int, end: Int) {
  require first < end

  claim every number: Int {
    @has(number) == ((old self).has(number) and not first <= number < end)
  }

  var kept = List<Span>()
  for span in @spans {
    if span.first < first {
      kept.push(Span { first: span.first, end: min(span.end, first) })
    }

    if span.end > end {
      kept.push(Span { first: max(span.first, end), end: span.end })
    }
  }

  @spans = kept
}

pub fn Ranges.union(take self, other: Ranges) -> Ranges {
  claim every number: Int {
    result.has(number) == ((old self).has(number) or other.has(number))
  }

  var both = self
  for span in other.spans { both.add(span.first, span.end) }

  both
}

// Closes the narrowest gaps, until there are at most that many spans.
pub fn Ranges.widened(self, max_spans: Size) -> Ranges {
  require max_spans > 0

  claim every number: Int { result.has(number) or not @has(number) }

  if @spans.size <= max_spans { return self }

  widest_gaps = List
    .filled_by(@spans.size - 1, at => at + 1)
    .sorted_by(at => @spans[at - 1].end - @spans[at].first)

  starts = Set.of(widest_gaps[..max_spans - 1])
  var spans = List<Span>(), joined = @spans[0]
  for at, span in @spans {
    invariant every number: Int {
      joined.has(number)
        or spans.any(kept => kept.has(number))
        or not @spans[..at].any(done => done.has(number))
    }

    if starts.has(at) {
      spans.push(replace(edit joined, span))
    } else {
      joined = joined.reaching(span)
    }
  }

  spans.push(joined)
  Ranges { spans }
}

// Lists the numbers, as in "3, 77-79".
pub fn Ranges.text(self) -> Text {
  @spans
    .map(span => if span.end == span.first + 1 {
      "{span.first}"
    } else {
      "{span.first}-{span.end - 1}"
    })
    .join(", ")
}
