// Reports the damage that the drives have had, and what has to be counted again. It writes nothing
// and takes no lock, so another program may be changing the store meanwhile.
import ./drive { Drive }
import ./event { Monitor }
import ./header { Standing }
import ./lineage { Tag }
import ./lineup
import ./logbook { Logbook }
import ./page { PageNumber }
import ./pair
import ./problem { Problem }
import ./ranges { Ranges }
import ./reunion { Verdict }

const day = 24h
const max_age = 30 * day

pub data Report { lines: List<Text>, is_well: Bool }

// Fails with `conflict` if the store has stopped.
pub fn examine(paths: [Path]) -> Report {
  claim never uses files except [files.read, pair.peek]

  found = look_steadily(paths)
  for absence in found.absences { Monitor.report(:absent(absence.name, absence.reason)) }
  if found.drives.is_empty() { fail Problem.no_drive }
  report(paths, found.drives)
}

// Headers that are read while they're being saved may be torn, or from two different moments. So
// anything but two drives in step is believed only once it's seen twice running.
fn look_steadily(paths: [Path]) -> pair.Found {
  var found = pair.peek(paths)
  while not is_pair_in_step(found.drives) {
    again = pair.peek(paths)
    if standings(again.drives) == standings(found.drives) { return again }
    found = again
  }

  found
}

fn is_pair_in_step(drives: [Drive]) -> Bool {
  drives is [first, second] and first.header.lineage.is_in_step_with(second.header.lineage)
}

fn standings(drives: [Drive]) -> List<(Text, Tag, Standing)> {
  drives.map(drive => (copy drive.name(), drive.header.lineage.tag, drive.header.standing))
}

// The drives may be in either order.
pub fn report(paths: [Path], drives: [Drive]) -> Report {
  claim never uses files except [files.read]

  // All is well only if each of two writable drives was itself checked in the last 30 days.
  claim if succeeds and result.is_well {
    drives is [first, second]
      and any Clock.now() returned now { is_sound(first, now) and is_sound(second, now) }
  }

  // Nor is it if either was cut short, has missed an edit, is catching up or is an old copy.
  claim if succeeds and result.is_well {
    drives is [first, second]
      and is_whole_and_level(first)
      and is_whole_and_level(second)
      and first.header.lineage.is_in_step_with(second.header.lineage)
  }

  // Nor is it unless each page that either lists as unmended has just been read as good on both.
  claim if succeeds and result.is_well and drives is [first, second] {
    every number: PageNumber {
      if first.logbook.unmended.has(number) or second.logbook.unmended.has(number) {
        was_found_good(first, number) and was_found_good(second, number)
      }
    }
  }

  verdict = lineup.verdict_on(drives)
  if verdict is :split | :incomplete { fail Problem.conflict }

  logbook = joint_logbook(drives)
  in_doubt = pages_in_doubt(logbook.in_doubt, drives, verdict)
  age = logbook.age(Clock.now())
  var lines: List<Text> = ["last check: {describe_age(age)}"]
  if logbook.under_way is some(check) {
    pages = drives[0].header.geometry.pages
    lines.push("check under way: {100 * (pages - check.left.count()) / pages}%")
  }

  are_due = [
    needs_resync(drives, verdict, 0, in_doubt),
    drives.size == 2 and needs_resync(drives, verdict, 1, in_doubt),
  ]
  for path in paths {
    name = path.display()
    lines.push(match drives.find_where(drive => drive.name() == name) {
      some(at) => describe(drives[at], are_due[at])
      none => "{name}: away"
    })
  }

  lines.push("pages in doubt: {if in_doubt.is_empty() { "none" } else { in_doubt.text() }}")
  are_writable = drives.size == 2 and drives.all(drive => not drive.is_read_only)
  are_complete = not are_due.has(true) and in_doubt.is_empty()
  Report { lines, is_well: are_writable and are_complete and age is some(time) and time < max_age }
}

// Returns what the drives both vouch for.
fn joint_logbook(drives: [Drive]) -> Logbook {
  [first, second] = drives else return drives[0].logbook
  first.logbook.after_meeting(second.logbook, is_pair_in_step(drives), new_pairing: 0)
}

// Marks alone don't count, since drives that are level both have every saved edit.
fn needs_resync(drives: [Drive], verdict: Verdict, at: Int, in_doubt: Ranges) -> Bool {
  verdict.is_lagging(at)
    or not drives[at].cut_off.is_empty()
    or not pages_to_mend(drives, at, in_doubt).is_empty()
}

// Returns the pages that either drive lists as unmended, and whose copy on `drives[at]` is still
// bad. A read error doesn't count if it's reported by `in_doubt`.
pub fn pages_to_mend(drives: [Drive], at: Int, in_doubt: Ranges = Ranges()) -> Ranges {
  claim every number: PageNumber {
    if drives.any(drive => drive.logbook.unmended.has(number)) {
      result.has(number) or in_doubt.has(number) or was_found_good(drives[at], number)
    }
  }

  var listed = Ranges()
  for drive in drives { listed = listed.union(drive.logbook.unmended) }

  var bad = Ranges()
  for place, span in listed.spans {
    for number in span.first..span.end {
      invariant every done: PageNumber {
        if span.first <= done < number or listed.spans[..place].any(earlier => earlier.has(done)) {
          bad.has(done) or in_doubt.has(done) or was_found_good(drives[at], done)
        }
      }

      is_bad = match drives[at].read(number) {
        :good(_, _) => drives.get(1 - at)?.logbook.failed_mend == number
        :damaged(_) => true
        :unreadable => not in_doubt.has(number)
      }

      if is_bad { bad.add(number, number + 1) }
    }
  }

  bad
}

spec fn was_found_good(drive: Drive, number: PageNumber) -> Bool {
  any Drive.read(from, asked) returned :good(_, _) { identical(from, drive) and asked == number }
}

spec fn is_sound(drive: Drive, now: Moment) -> Bool {
  not drive.is_read_only and drive.logbook.last_check is some(began) and now - began < 720h
}

spec fn is_whole_and_level(drive: Drive) -> Bool {
  drive.cut_off.is_empty() and drive.header.standing is :level
}

fn describe_age(age: Duration?) -> Text {
  time = age else return "never"
  "{counted(time.seconds() / day.seconds(), "day")} ago"
}

// Unlike `with_noun`, this puts no commas in the number.
fn counted(count: i128, noun: Str) -> Text { "{count} {noun}{if count == 1 { "" } else { "s" }}" }

fn describe(drive: Drive, is_resync_due: Bool) -> Text {
  need = if is_resync_due { ", needs resync" } else { "" }
  access = if drive.is_read_only { ", read-only" } else { "" }
  "{drive.name()}: {counted(drive.logbook.mended, "damaged page")} mended{need}{access}"
}

// Returns those of the listed pages that `get` would refuse.
fn pages_in_doubt(listed: Ranges, drives: [Drive], verdict: Verdict) -> Ranges {
  stale = if verdict is not :level { lineup.suspect_regions(drives) } else { Set() }
  var in_doubt = Ranges()
  for span in listed.spans {
    for number in span.first..span.end {
      may_be_stale = stale.has(drives[0].header.geometry.region_of(number))

      // A page that's being written may be torn when it's first read.
      if lineup.is_refused(drives, verdict, number, may_be_stale)
          and lineup.is_refused(drives, verdict, number, may_be_stale) {
        in_doubt.add(number, number + 1)
      }
    }
  }

  in_doubt
}
