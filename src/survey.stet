// Describes the drives for a person, and writes to neither.
import shlex
import ./drive { Drive }
import ./escapes
import ./geometry { Geometry, Regions }
import ./health { pages_to_mend }
import ./lineup
import ./page { Reading }
import ./pair
import ./problem { Problem }
import ./reunion

pub table Condition | exit_code: u8 {
  healthy           | 0
  at_risk           | 1
  stopped           | 3
}

pub data Status { text: Text, condition: Condition }

pub fn status(paths: [Path]) -> Status {
  claim never uses files except [files.read, pair.find]

  status_of(paths, pair.find(paths, pair.lock_wait))
}

pub fn status_of(paths: [Path], found: pair.Found) -> Status {
  var lines = found.drives.map(drive => "{drive.name()}: {describe(drive)}")
  for absence in found.absences { lines.push("{absence.name}: away, {absence.reason}") }

  (condition, summary) = match found.drives {
    [] => (Condition.at_risk, Problem.no_drive.message())
    [only] if only.header.standing is :behind => (:stopped, unfinished_alone(paths, only.name()))
    [only] if only.is_read_only => (:at_risk, Problem.read_only(only.name()).message())
    [only] if not only.cut_off.is_empty() => (:at_risk, Problem.cut_short(only.name()).message())
    [_] => (:at_risk, "running on one drive. Reconnect the other, or replace it")
    [_, _, ..] => summarize(found.drives)
  }

  lines.push(summary)
  Status { text: lines.join("\n"), condition }
}

fn describe(drive: Drive) -> Text {
  header = drive.header
  marked = page_ranges(header.geometry, header.marks)
  standing = match header.standing {
    :level if header.marks.is_empty() => "no marks"
    :level => "marks on pages {marked}"
    :ahead => "changed by itself, with marks on pages {marked}"
    :behind => "still catching up on pages {page_ranges(header.geometry, header.missed())}"
  }

  pages = header.geometry.pages.with_noun("page", "pages")
  damage = if drive.cut_off.is_empty() { "" } else { ", cut short" }
  access = if drive.is_read_only { ", read-only" } else { "" }
  "{pages}, generation {header.lineage.generation}, {standing}{damage}{access}"
}

fn summarize(drives: [Drive]) -> (Condition, Text) {
  claim if result.0 is :healthy {
    every drive in drives[..2] { not drive.is_read_only and drive.cut_off.is_empty() }
  }

  (first, second) = (drives[0], drives[1])
  verdict = lineup.verdict_on(drives)
  if verdict is not :split | :incomplete {
    if lineup.blocking_drive(drives, verdict) is some(name) {
      return (:at_risk, Problem.read_only(name).message())
    }

    if first.is_read_only { return (:at_risk, going_on_without(first, second)) }
    if second.is_read_only { return (:at_risk, going_on_without(second, first)) }
  }

  (first_name, second_name) = (first.name(), second.name())
  suspect = lineup.suspect_regions(drives)
  bad = pages_to_mend(drives, 0).union(pages_to_mend(drives, 1))
  harmed = first.cut_off.union(second.cut_off).union(first.header.geometry.regions_of(bad))
  count = suspect.union(harmed).size
  regions = "{count} of {first.header.geometry.regions()} regions"
  match verdict {
    :level if count == 0 => (:healthy, "the drives are in step")
    :level => (:at_risk, "resync needed: {regions} to compare")
    :first_leads =>
      (:at_risk, "resync needed: {regions} to copy from {first_name} to {second_name}")
    :second_leads =>
      (:at_risk, "resync needed: {regions} to copy from {second_name} to {first_name}")
    :split if first.header.standing is :ahead and second.header.standing is :ahead =>
      (:stopped, ask("both drives were changed while apart", first, second))
    :split | :incomplete =>
      (:stopped, ask("neither drive is sure to have every edit", first, second))
  }
}

fn going_on_without(read_only: Drive, other: Drive) -> Text {
  "{read_only.name()} is read-only, so edits go only to {other.name()}: copy the file to a working drive, or replace it"
}

fn ask(reason: Str, first: Drive, second: Drive) -> Text {
  command = "mirror {shlex.join([first.name(), second.name()])}"
  var question = """
    stopped: {reason}. Which should be kept?
      to see the pages that differ: {command} diff
    """
  if reunion.may_keep(first.header, second.header) { question.add(offer(command, first, second)) }
  if reunion.may_keep(second.header, first.header) { question.add(offer(command, second, first)) }
  question
}

fn offer(command: Str, kept: Drive, other: Drive) -> Text {
  "\n  {describe_keeping(kept, other)}: {command} keep {shlex.quote(kept.name())}"
}

fn describe_keeping(kept: Drive, other: Drive) -> Text {
  choice = "to keep {kept.name()} and overwrite {other.name()}"
  if kept.header.standing is not :behind { return choice }

  lost = page_ranges(kept.header.geometry, kept.header.missed().union(kept.cut_off))
  "{choice}, which loses pages {lost} on both"
}

fn unfinished_alone(paths: [Path], name: Str) -> Text {
  names = paths.map(path => path.display())
  command = "mirror {shlex.join(names)} keep {shlex.quote(name)}"
  """
    stopped: {name} hasn't finished catching up. Reconnect the other drive.
      if that's gone for good, this puts the pages above in doubt and keeps the rest: {command}
    """
}

// Lists the pages of the marked regions, as in "0-127, 256-319".
fn page_ranges(geometry: Geometry, marks: Regions) -> Text { geometry.pages_of(marks).text() }

// Prints both versions of each page that differs, among the regions that a resync would look at.
pub fn print_differences(paths: [Path]) {
  claim never uses files except [files.read, pair.find]

  found = pair.find(paths, pair.lock_wait)
  [first, second] = found.drives else fail Problem.needs_both_drives
  for region in lineup.suspect_regions(found.drives).keys().sorted() {
    (from, end) = first.header.geometry.span(region)
    for number in from..end {
      (one, other) = (show(first.read(number)), show(second.read(number)))
      if one != other {
        Console.print("page {number}\n  {first.name()}: {one}\n  {second.name()}: {other}")
      }
    }
  }
}

fn show(reading: Reading) -> Text {
  match reading {
    :good(page, _) =>
      "\"{escapes.encode(page.contents)}\"{if page.is_in_doubt { " (in doubt)" } else { "" }}"
    :damaged(_) => "damaged"
    :unreadable => "unreadable"
  }
}

expect page_ranges(Geometry { pages: 9, region_pages: 2 }, Set.of([4, 0, 1])) == "0-3, 8"
