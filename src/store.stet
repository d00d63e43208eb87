// The storage engine: pages that are mirrored on two drives, and that stay usable on one.
// This file has the store's state, and each of its jobs has a part in store/.
part store/opening, store/keeping, store/reading, store/editing, store/resyncing, store/checking
part store/marking, store/failures, store/terms

import io
import ./choice { Repair }
import ./drive { Drive }
import ./event { Monitor }
import ./geometry { Geometry, Regions, PageCount, Region }
import ./header { Header }
import ./health
import ./lineage { Lineage }
import ./lineup { is_conflict, needs_decision, verdict_on }
import ./logbook { Check, Logbook }
import ./page { Contents, Page, PageNumber, Reading }
import ./pair
import ./problem { Problem }
import ./ranges { Ranges }
import ./reunion { Handshake, Verdict }

type Drives = List<Drive> where it.size <= 2

pub type Store {
  paths: List<Path>,
  pub readonly geometry: Geometry,
  // The drives in use. The first is the primary, which has every saved edit and is written first.
  // There are none once the store has stopped.
  drives: Drives,
  // The regions where the two drives may differ, other than by having been cut short.
  pub readonly pending: Regions = Set(),
  // While the primary leads, the secondary may have missed edits in those regions.
  verdict: Verdict = :level,
  // The regions written since the last sweep.
  written: Regions = Set(),
  // The first write to these drives saves their headers, even in a marked region. The old ones may
  // be left from a failed sync, and a copy of a drive from before this run has to fall out of step.
  has_marked: Bool = false,
}
  claim every drive in @drives { drive.header.geometry == @geometry }
  // A drive that's behind is never the primary, and is never taken for up to date.
  claim @verdict is :level | :first_leads
  claim if @drives.size > 0 { @drives[0].header.standing is not :behind }
  claim if @drives is [_, secondary] and secondary.header.standing is :behind { @is_catching_up() }
  // A drive that's edited by itself has said so in its header.
  claim if @drives is [only] {
    not @is_catching_up() and (only.header.standing is :ahead or not @has_marked)
  }
  // Between calls, the drives differ only in pending regions, and only a resync finishes one.
  claim every pub method {
    if old @is_same_outside_pending() { @is_same_outside_pending() }
  }
  claim every pub method except [resync] {
    if old @is_mirrored() and @is_mirrored() { @is_set_up_as(old self) }
  }

pub fn Store.is_mirrored(self) -> Bool { @drives.size == 2 }

fn Store.is_catching_up(self) -> Bool { @verdict.is_lagging(1) }

fn Store.may_be_stale(self, region: Region) -> Bool { @is_catching_up() and @pending.has(region) }

// Returns the name of the drive that's catching up.
pub fn Store.lagging_drive(self) -> Text? {
  if @is_catching_up() { @drives[1].name() } else { none }
}

pub fn Store.has_read_only_drive(self) -> Bool { @drives.any(drive => drive.is_read_only) }

// While there is one, the store can only be read.
pub fn Store.blocking_drive(self) -> Text? { lineup.blocking_drive(@drives, @verdict) }

pub fn Store.check_writable(self) {
  if @blocking_drive() is some(name) { fail Problem.read_only(name) }
}

fn Store.path_of(self, drive: Drive) -> read Path {
  @paths.first_where(path => path.display() == drive.name()) else panic("a drive has no path")
}

fn Store.absent_paths(self, present: Drive) -> List<Path> {
  @paths.filter(path => path.display() != present.name())
}

fn Store.check_number(self, number: PageNumber) {
  if number >= @geometry.pages { fail Problem.no_such_page(@geometry.pages) }
}

// Returns the primary's logbook. The other's differs only in `mended` and `failed_mend`.
pub fn Store.logbook(self) -> read Logbook { @drives[0].logbook }

// Makes the same change to each drive's logbook, and saves nothing.
fn Store.edit_logbooks(edit self, change: fn(edit Logbook)) {
  for edit drive in @drives { change(edit drive.logbook) }
}

pub fn Store.flush_logbooks(edit self) {
  @outlast_a_drive((edit store) => {
    if store.blocking_drive() is none { store.save_logbooks() }
  })
}

fn Store.save_logbooks(edit self) {
  claim @has_same_pages(old self) and @has_same_headers(old self)

  for at, edit drive in @drives {
    drive.save_logbook() catch error { fail DriveFailure { at, error } }
  }
}

// A drive that has been dropped counts as away, unless that was for being read-only. If that one
// turns out to be in conflict, the store stops.
pub fn Store.health(edit self) -> health.Report {
  @drop_missing()
  dropped = @find_read_only_partner() else return health.report(@paths, @drives)

  // It's in the list only for the report.
  var drives = replace(edit @drives, [])
  drives.push(dropped)
  report = health.report(@paths, drives)
  drives.truncate(1)
  @drives = drives
  report
}

fn Store.find_read_only_partner(self) -> Drive? {
  [present] = @drives else return none
  var found = pair.peek(@absent_paths(present)) catch _ { return none }
  other = try found.drives.pop()
  if other.is_read_only and pair.is_same_store(present, other) { other } else { none }
}
