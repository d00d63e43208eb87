// What a drive remembers of its own health. It's saved in the header, but it has no say in which
// drive leads, and saving it starts no new generation.
import ./lineage { Tag }
import ./page { PageNumber }
import ./ranges { Ranges }

// A check that `serve` has begun, and the pages that it has yet to read.
pub data Check { began: Moment, left: Ranges }

pub data Logbook {
  mended: u64 = 0,  // This drive's copies that were damaged, unreadable or cut off.
  // Every page that has been put in doubt, or lost to a read error, and not written since. It may
  // have others too, so the pages themselves have the last word.
  in_doubt: Ranges = Ranges(),
  // Every page of which either drive was found to have a damaged or unreadable copy, until both
  // have been seen with a good one. Here too, the pages have the last word.
  unmended: Ranges = Ranges(),
  // The other drive failed as this one of them was being mended, so its copy may only look good.
  failed_mend: PageNumber? = none,
  // This changes whenever a drive is replaced or overwritten in full.
  pairing: Tag = 0,
  // Every page of this drive has been read since then.
  last_check: Moment? = none,
  under_way: Check? = none,
}

// Returns this drive's logbook as it is once the two drives are used together. It vouches for no
// more than both did, since one may be new, or have missed the other's last save.
pub fn Logbook.after_meeting(self, other: Logbook, are_in_step: Bool, new_pairing: Tag) -> Logbook {
  claim result.mended == @mended
  claim every number: Int {
    result.in_doubt.has(number) == (@in_doubt.has(number) or other.in_doubt.has(number))
  }

  claim every number: Int {
    result.unmended.has(number) == (@unmended.has(number) or other.unmended.has(number))
  }

  claim if result.last_check is some(began) {
    are_in_step and @is_checked_since(began) and other.is_checked_since(began)
  }

  claim if result.under_way is some(check) {
    are_in_step and @vouches_for(check) and other.vouches_for(check)
  }

  // What they agree on is kept.
  claim if are_in_step and @pairing == other.pairing {
    (if @last_check == other.last_check { result.last_check == @last_check })
      and (if @under_way == other.under_way { result.under_way?.began == @under_way?.began })
  }

  in_doubt = @in_doubt.union(other.in_doubt)
  unmended = @unmended.union(other.unmended)
  if not are_in_step or @pairing != other.pairing {
    return Logbook { mended: @mended, in_doubt, unmended, pairing: new_pairing }
  }

  last_check: Moment? = match (@last_check, other.last_check) {
    (some(ours), some(theirs)) => min(ours, theirs)
    else => none
  }

  under_way: Check? = match (@under_way, other.under_way) {
    (some(ours), some(theirs)) if ours.began == theirs.began => Check {
      began: ours.began,
      left: ours.left.union(theirs.left),
    }
    (some(ours), none) if other.last_check == ours.began => ours
    (none, some(theirs)) if @last_check == theirs.began => theirs
    else => none
  }

  Logbook { ..self, in_doubt, unmended, last_check, under_way }
}

// This drive has had every page read that the check counts as done.
spec fn Logbook.vouches_for(self, check: Check) -> Bool {
  @is_checked_since(check.began)
    or (@under_way is some(own)
      and own.began == check.began
      and every number: Int { check.left.has(number) or not own.left.has(number) })
}

spec fn Logbook.is_checked_since(self, time: Moment) -> Bool {
  @last_check is some(began) and time <= began
}

// Returns how long ago the last finished check began.
pub fn Logbook.age(self, now: Moment) -> Duration? {
  began = try @last_check
  if began <= now { now - began } else { none }
}

// Records that those pages have just been read on both drives.
pub fn Logbook.note_checked(edit self, first: Int, end: Int) {
  require first < end

  // No other page is crossed off, and the check is finished only if none is left.
  claim if old @under_way is some(was) {
    every number: Int {
      if was.left.has(number) and not first <= number < end {
        @under_way is some(check) and check.left.has(number) and @last_check == old @last_check
      }
    }
  }

  claim @last_check == old @last_check or @last_check == (old @under_way)?.began

  edit check = @under_way else return
  check.left.remove(first, end)
  if check.left.is_empty() {
    @last_check = check.began
    @under_way = none
  }
}

pub fn Logbook.count_mended(edit self, pages: Size) { @mended += u64(pages) }

// Records that the page is being put in doubt, or that a read error has left it no good copy.
pub fn Logbook.note_in_doubt(edit self, number: PageNumber) { @in_doubt.add(number, number + 1) }

// Lists just `in_doubt` among the pages from `first` to `end`, which have been read or written.
pub fn Logbook.relist(edit self, first: Int, end: Int, in_doubt: Ranges) {
  @in_doubt.remove(first, end)
  @in_doubt = @in_doubt.union(in_doubt)
}

// Records that either drive's copy was found damaged or unreadable.
pub fn Logbook.note_bad_copy(edit self, number: PageNumber) { @unmended.add(number, number + 1) }

// Records that the other drive failed as its copy was being mended.
pub fn Logbook.note_failed_mend(edit self, number: PageNumber) {
  @note_bad_copy(number)
  @failed_mend = number
}

// Records that both drives have good copies of those pages.
pub fn Logbook.note_good(edit self, first: Int, end: Int) {
  @unmended.remove(first, end)
  if @failed_mend is some(number) and first <= number < end { @failed_mend = none }
}

// Records a whole scrub. Another program may have begun a later check between its turns.
pub fn Logbook.note_scrub(edit self, began: Moment, now: Moment) {
  if not (@last_check is some(other) and began < other <= now) { @last_check = began }
  if not (@under_way is some(check) and began < check.began <= now) { @under_way = none }
}
