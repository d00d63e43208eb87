// What the store reports as it works.
import io
import ./page { PageNumber }

pub type Event =
  | absent(drive: Text, reason: Text)
  | dropped(io.Error)
  | read_only(drive: Text)
  | returned(drive: Text)
  | in_doubt(PageNumber)
  | unreadable(PageNumber)
  | started(regions: Int, of: Int, lagging_drive: Text?)
  | giving_up(regions: Int, of: Int, drive: Text)
  | progress(done: Int, total: Int)
  | paused(left: Int)
  | finished(differed: Int)

pub port Monitor {
  report(event: Event)
}

// Call this after each region. It reports only when the percentage changes.
pub fn report_progress(done: Int, total: Int) {
  if 100 * done / total > 100 * (done - 1) / total { Monitor.report(:progress(done, total)) }
}

pub fn Event.message(self) -> Text {
  match self {
    :absent(drive, reason) => "drive {drive} is away: {reason}"
    :dropped(error) => "a drive has failed, so going on without it: {error.unquoted()}"
    :read_only(drive) => "drive {drive} is read-only"
    :returned(drive) => "drive {drive} is back"
    :in_doubt(number) => "page {number} is in doubt: its latest contents were lost"
    :unreadable(number) =>
      "page {number} can't be read, so its region is skipped. If that lasts, write the page again"
    :started(regions, of, some(drive)) => "resync: copying {regions} of {of} regions to {drive}"
    :started(regions, of, none) => "resync: comparing {regions} of {of} regions"
    :giving_up(regions, of, drive) =>
      "resync: putting {regions} of {of} regions in doubt on {drive}"
    :progress(done, total) => "resync: {100 * done / total}% ({done} of {total} regions)"
    :paused(left) => "resync: paused with {left.with_noun("region", "regions")} to go. The resync command finishes it"
    :finished(differed) => "resync: done, {differed.with_noun("page", "pages")} differed"
  }
}
