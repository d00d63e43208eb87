// What a drive remembers of its own health. It's saved in the header, but it has no say in which
// drive leads, and saving it starts no new generation.
import ./lineage { Tag }
import ./ranges { Ranges }

pub data Logbook {
  mended: u64 = 0,  // This drive's copies that were damaged, unreadable or cut off.
  // Every page that has been put in doubt and not written since. It may have others too, so the
  // pages themselves have the last word.
  in_doubt: Ranges = Ranges(),
  // This changes whenever a drive is replaced or overwritten in full.
  pairing: Tag = 0,
  // Every page of this drive has been read since then.
  last_check: Moment? = none,
}

// Returns this drive's logbook as it is once the two drives are used together. It vouches for no
// more than both did, since one may be new, or have missed the other's last save.
pub fn Logbook.after_meeting(self, other: Logbook, are_in_step: Bool, new_pairing: Tag) -> Logbook {
  claim result.mended == @mended
  claim every number: Int {
    result.in_doubt.has(number) == (@in_doubt.has(number) or other.in_doubt.has(number))
  }

  claim if result.last_check is some(began) {
    are_in_step and @is_checked_since(began) and other.is_checked_since(began)
  }

  claim if are_in_step and @pairing == other.pairing and @last_check == other.last_check {
    result.last_check == @last_check
  }

  in_doubt = @in_doubt.union(other.in_doubt)
  if not are_in_step or @pairing != other.pairing {
    return Logbook { mended: @mended, in_doubt, pairing: new_pairing }
  }

  last_check: Moment? = match (@last_check, other.last_check) {
    (some(ours), some(theirs)) => min(ours, theirs)
    else => none
  }

  Logbook { ..self, in_doubt, last_check }
}

spec fn Logbook.is_checked_since(self, time: Moment) -> Bool {
  @last_check is some(began) and time <= began
}

// Returns how long ago the last finished check began.
pub fn Logbook.age(self, now: Moment) -> Duration? {
  began = try @last_check
  if began <= now { now - began } else { none }
}

// Records a whole scrub. Another program may have finished a later check between its turns.
pub fn Logbook.note_scrub(edit self, began: Moment, now: Moment) {
  if not (@last_check is some(other) and began < other <= now) { @last_check = began }
}
