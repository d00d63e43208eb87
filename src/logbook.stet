// What a drive remembers of its own health. It's saved in the header, but it has no say in which
// drive leads, and saving it starts no new generation.
import ./ranges { Ranges }

pub data Logbook {
  mended: u64 = 0,  // This drive's copies that were damaged, unreadable or cut off.
  // Every page that has been put in doubt and not written since. It may have others too, so the
  // pages themselves have the last word.
  in_doubt: Ranges = Ranges(),
}

// Returns this drive's logbook as it is once the two drives are used together.
pub fn Logbook.after_meeting(self, other: Logbook) -> Logbook {
  claim result.mended == @mended
  claim every number: Int {
    result.in_doubt.has(number) == (@in_doubt.has(number) or other.in_doubt.has(number))
  }

  Logbook { ..self, in_doubt: @in_doubt.union(other.in_doubt) }
}
