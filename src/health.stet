// Reports the damage that the drives have had, and what has to be counted again. It writes nothing
// and takes no lock, so another program may be changing the store meanwhile.
import ./choice
import ./drive { Drive }
import ./event { Monitor }
import ./header { Standing }
import ./lineage { Tag }
import ./page { PageNumber, Reading }
import ./pair
import ./problem { Problem }
import ./ranges { Ranges }
import ./reunion { Verdict }

const day = 24h
const max_age = 30 * day

pub data Report { lines: List<Text>, is_well: Bool }

// Fails with `conflict` if the store has stopped.
pub fn examine(paths: [Path]) -> Report {
  claim never uses files except [files.read, pair.peek]

  found = look_steadily(paths)
  for absence in found.absences { Monitor.report(:absent(absence.name, absence.reason)) }
  first = found.drives.first() else fail Problem.no_drive
  report(paths, first, found.drives.get(1))
}

// Headers that are read while they're being saved may be torn, or from two different moments. So
// anything but two drives in step is believed only once it's seen twice running.
fn look_steadily(paths: [Path]) -> pair.Found {
  var found = pair.peek(paths)
  while not is_pair_in_step(found.drives) {
    again = pair.peek(paths)
    if standings(again.drives) == standings(found.drives) { return again }
    found = again
  }

  found
}

fn is_pair_in_step(drives: [Drive]) -> Bool {
  drives is [first, second] and first.header.lineage.is_in_step_with(second.header.lineage)
}

fn standings(drives: [Drive]) -> List<(Text, Tag, Standing)> {
  drives.map(drive => (copy drive.name(), drive.header.lineage.tag, drive.header.standing))
}

// The drives may be in either order.
pub fn report(paths: [Path], first: Drive, second: read Drive?) -> Report {
  claim never uses files except [files.read]

  // All is well only if each of two writable drives was itself checked in the last 30 days.
  claim if succeeds and result.is_well {
    second is some(other)
      and any Clock.now() returned now { is_sound(first, now) and is_sound(other, now) }
  }

  // Nor is it if either was cut short, has missed an edit, is catching up or is an old copy.
  claim if succeeds and result.is_well {
    second is some(other)
      and is_whole_and_level(first)
      and is_whole_and_level(other)
      and first.header.lineage.is_in_step_with(other.header.lineage)
  }

  // Nor is it unless each page that either lists as unmended has just been read as good on both.
  claim if succeeds and result.is_well and second is some(other) {
    every number: PageNumber {
      if first.logbook.unmended.has(number) or other.logbook.unmended.has(number) {
        was_found_good(first, number) and was_found_good(other, number)
      }
    }
  }

  verdict = verdict_on(first, second)
  if verdict is :split | :incomplete { fail Problem.conflict }

  logbook = if second is some(other) {
    are_in_step = first.header.lineage.is_in_step_with(other.header.lineage)
    first.logbook.after_meeting(other.logbook, are_in_step, new_pairing: 0)
  } else {
    copy first.logbook
  }

  in_doubt = if verdict is :second_leads and second is some(leader) {
    pages_in_doubt(logbook.in_doubt, leader, first, is_catching_up: true)
  } else {
    pages_in_doubt(logbook.in_doubt, first, second, is_catching_up: verdict is :first_leads)
  }

  age = logbook.age(Clock.now())
  var lines: List<Text> = ["last check: {describe_age(age)}"]
  if logbook.under_way is some(check) {
    pages = first.header.geometry.pages
    lines.push("check under way: {100 * (pages - check.left.count()) / pages}%")
  }

  is_first_due = needs_resync(first, second, in_doubt, is_led: verdict is :second_leads)
  is_second_due =
    second is some(other) and needs_resync(other, first, in_doubt, is_led: verdict is :first_leads)
  for path in paths {
    name = path.display()
    lines.push(match second {
      _ if first.name() == name => describe(first, is_first_due)
      some(other) if other.name() == name => describe(other, is_second_due)
      else => "{name}: away"
    })
  }

  lines.push("pages in doubt: {if in_doubt.is_empty() { "none" } else { in_doubt.text() }}")
  are_writable = not first.is_read_only and second?.is_read_only == false
  are_complete = not is_first_due and not is_second_due and in_doubt.is_empty()
  Report { lines, is_well: are_writable and are_complete and age is some(time) and time < max_age }
}

// Marks alone don't count, since drives that are level both have every saved edit.
fn needs_resync(drive: Drive, other: read Drive?, in_doubt: Ranges, is_led: Bool) -> Bool {
  is_led or not drive.cut_off.is_empty() or not pages_to_mend(drive, other, in_doubt).is_empty()
}

// Returns the pages that either drive lists as unmended, and whose copy on this one is still bad. A
// read error doesn't count if it's reported by `in_doubt`.
pub fn pages_to_mend(drive: Drive, other: read Drive?, in_doubt: Ranges = Ranges()) -> Ranges {
  claim every number: PageNumber {
    if drive.logbook.unmended.has(number) or other?.logbook.unmended.has(number) == true {
      result.has(number) or in_doubt.has(number) or was_found_good(drive, number)
    }
  }

  listed = drive.logbook.unmended.union(other?.logbook.unmended else Ranges())
  var bad = Ranges()
  for at, span in listed.spans {
    for number in span.first..span.end {
      invariant every done: PageNumber {
        if span.first <= done < number or listed.spans[..at].any(earlier => earlier.has(done)) {
          bad.has(done) or in_doubt.has(done) or was_found_good(drive, done)
        }
      }

      is_bad = match drive.read(number) {
        :good(_, _) => other?.logbook.failed_mend == number
        :damaged(_) => true
        :unreadable => not in_doubt.has(number)
      }

      if is_bad { bad.add(number, number + 1) }
    }
  }

  bad
}

spec fn was_found_good(drive: Drive, number: PageNumber) -> Bool {
  any Drive.read(from, asked) returned :good(_, _) { identical(from, drive) and asked == number }
}

spec fn is_sound(drive: Drive, now: Moment) -> Bool {
  not drive.is_read_only and drive.logbook.last_check is some(began) and now - began < 720h
}

spec fn is_whole_and_level(drive: Drive) -> Bool {
  drive.cut_off.is_empty() and drive.header.standing is :level
}

fn verdict_on(first: Drive, second: read Drive?) -> Verdict {
  if second is some(other) { return reunion.judge(first.header, other.header) }
  if first.header.standing is :behind { :incomplete } else { :level }
}

fn describe_age(age: Duration?) -> Text {
  time = age else return "never"
  "{counted(time.seconds() / day.seconds(), "day")} ago"
}

// Unlike `with_noun`, this puts no commas in the number.
fn counted(count: i128, noun: Str) -> Text { "{count} {noun}{if count == 1 { "" } else { "s" }}" }

fn describe(drive: Drive, is_resync_due: Bool) -> Text {
  need = if is_resync_due { ", needs resync" } else { "" }
  access = if drive.is_read_only { ", read-only" } else { "" }
  "{drive.name()}: {counted(drive.logbook.mended, "damaged page")} mended{need}{access}"
}

// Returns those of the listed pages that `get` would refuse.
fn pages_in_doubt(
  listed: Ranges,
  primary: Drive,
  secondary: read Drive?,
  is_catching_up: Bool,
) -> Ranges {
  stale = if is_catching_up and secondary is some(other) {
    reunion.suspect_regions(primary.header, other.header)
  } else {
    Set()
  }

  var in_doubt = Ranges()
  for span in listed.spans {
    for number in span.first..span.end {
      may_be_stale = stale.has(primary.header.geometry.region_of(number))

      // A page that's being written may be torn when it's first read.
      if is_refused(number, primary, secondary, may_be_stale)
          and is_refused(number, primary, secondary, may_be_stale) {
        in_doubt.add(number, number + 1)
      }
    }
  }

  in_doubt
}

fn is_refused(
  number: PageNumber,
  primary: Drive,
  secondary: read Drive?,
  may_be_stale: Bool,
) -> Bool {
  second = secondary?.read_as_recovered(number) else Reading.unreadable
  planned = choice.plan_repair(number, primary.read_as_recovered(number), second, may_be_stale)
  planned?.page.is_in_doubt else true
}
