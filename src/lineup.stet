// How the drives stand. The store, `health` and `status` all hold them as a list of one or two,
// with a verdict that says which leads.
import ./choice { Repair }
import ./drive { Drive }
import ./geometry { Regions }
import ./header { Header }
import ./page { PageNumber, Reading }
import ./reunion { Verdict }

pub fn verdict_on(drives: [Drive]) -> Verdict {
  // Only the headers say which drive has the later edits.
  claim if drives is [first, second] { result == reunion.judge(first.header, second.header) }
  claim if drives.size <= 2 { (result is :split | :incomplete) == needs_decision(drives) }

  if drives is [first, second] { return reunion.judge(first.header, second.header) }
  if drives is [only] and only.header.standing is :behind { :incomplete } else { :level }
}

// Both drives were changed while apart, or none of those that are there is sure to be complete.
pub spec fn needs_decision(drives: [Drive]) -> Bool {
  match drives {
    [only] => only.header.standing is :behind
    [first, second] => is_conflict(first.header, second.header)
    else => false
  }
}

pub spec fn is_conflict(first: Header, second: Header) -> Bool {
  (first.standing is :ahead and second.standing is :ahead)
    or reunion.judge(first, second) is :split | :incomplete
}

// The regions where the drives may differ.
pub fn suspect_regions(drives: [Drive]) -> Regions {
  [first, second] = drives else return Set()
  reunion.suspect_regions(first.header, second.header)
}

// Returns the name of a read-only drive that the store can't be edited without, since no drive that
// can be written has every page and every edit.
pub fn blocking_drive(drives: [Drive], verdict: Verdict) -> Text? {
  claim if result is some(name) {
    any drive in drives { drive.is_read_only and drive.name() == name }
  }

  can_go_on = any at, drive in drives {
    not drive.is_read_only and drive.cut_off.is_empty() and not verdict.is_lagging(at)
  }

  if can_go_on { return none }
  if drives.get(verdict.leader()) is some(drive) and drive.is_read_only { return drive.name() }
  drives.first_where(drive => drive.is_read_only)?.name()
}

// True if `get` would refuse the page. `may_be_stale` says that the drive which doesn't lead may
// have missed an edit of it.
pub fn is_refused(
  drives: [Drive],
  verdict: Verdict,
  number: PageNumber,
  may_be_stale: Bool,
) -> Bool {
  readings = drives.map(drive => drive.read(number))
  plan_as_recovered(drives, verdict, number, readings, may_be_stale)?.page.is_in_doubt else true
}

// Weighs what each drive has been read to hold, as it would be once the last run's write had been
// finished. The repair has the leader first.
pub fn plan_as_recovered(
  drives: [Drive],
  verdict: Verdict,
  number: PageNumber,
  take readings: List<Reading>,
  may_be_stale: Bool,
) -> Repair? {
  for at, edit reading in reverse readings { drives[at].allow_for_recovery(number, edit reading) }

  if readings.size == 1 { readings.push(:unreadable) }
  leader = verdict.leader()
  choice.plan_repair(number, readings[leader], readings[1 - leader], may_be_stale)
}
