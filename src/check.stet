// Decides when `serve` checks the drives, and which pages come next. How far a check has got is in
// the drives' logbooks, so that a later session can go on with it.
import ./event { Monitor }
import ./logbook { Logbook }
import ./problem { Problem }
import ./ranges { Span }
import ./store { Store }

// A region may be too large to do between two requests.
const pages_per_step = 64
const retry_interval = 1m

pub type Checker {
  pub readonly period: Duration,        // If this is 0, it starts and resumes no check unasked.
  pub readonly is_asked: Bool = false,  // It has been asked for a check that isn't finished.
  // The pages before this that are still left couldn't be read.
  next_page: Int = 0,
  furthest_page: Int = 0,
  next_retry: MonotonicTime,
}

pub fn Checker.new(period: Duration) -> Checker {
  Checker { period, next_retry: Clock.monotonic() + retry_interval }
}

// Begins a check, unless one is under way.
pub fn Checker.ask(edit self, edit store: Store) {
  store.drop_missing()
  if not store.can_check() { fail Problem.cannot_check }
  if store.logbook().under_way is none { @begin(edit store) }
  @is_asked = true
}

// From here on, it only finishes a check that was asked for, with one more try at each page.
pub fn Checker.wind_up(edit self) {
  @period = 0s
  @rewind()
}

fn is_due(logbook: Logbook, period: Duration, now: Moment) -> Bool {
  age = logbook.age(now) else return true
  age > period
}

pub fn Checker.has_work(self, store: Store) -> Bool {
  if (@period == 0s and not @is_asked) or not store.can_check() { return false }

  logbook = store.logbook()
  check = logbook.under_way else return @is_asked or is_due(logbook, @period, Clock.now())
  check.left.first_from(@next_page) is not none
}

// Goes back to the first page that's left.
pub fn Checker.rewind(edit self) {
  (@next_page, @next_retry) = (0, Clock.monotonic() + retry_interval)
}

// Does a little of a check, if there's one to do.
pub fn Checker.step(edit self, edit store: Store) {
  if Clock.monotonic() >= @next_retry { @rewind() }
  if not @has_work(store) { return }

  {
    if store.logbook().under_way is none { @begin(edit store) }
    if @next_span(store) is some(span) { @check(edit store, span) }
    if store.logbook().under_way is none { @is_asked = false }
  } catch Problem.cannot_check {}  // A drive has just gone, and the check waits for it.
}

fn Checker.begin(edit self, edit store: Store) {
  store.begin_check()
  @rewind()
  @furthest_page = 0
}

fn Checker.next_span(self, store: Store) -> Span? {
  left = try store.logbook().under_way?.left.first_from(@next_page)
  (_, region_end) = store.geometry.span(store.geometry.region_of(left.first))
  Span { first: left.first, end: min(min(left.end, region_end), left.first + pages_per_step) }
}

fn Checker.check(edit self, edit store: Store, span: Span) {
  store.check(span.first, span.end) catch Problem.no_good_copy(number) {
    Monitor.report(:unreadable(number))

    // A failing drive can be slow to answer, and retries mustn't take all the time.
    if span.first < @furthest_page { @next_retry = Clock.monotonic() + retry_interval }
  }

  (@next_page, @furthest_page) = (span.end, max(@furthest_page, span.end))
}
