// What a drive remembers of its own health. It's saved in the header, but it has no say in which
// drive leads, and saving it starts no new generation.

pub data Logbook {
  mended: u64 = 0,  // This drive's copies that were damaged, unreadable or cut off.
}
