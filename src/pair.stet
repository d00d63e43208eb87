// Finds, locks and reads whichever of the drives are there.
import io
import ./drive { Drive }
import ./problem { Problem }

// How long a command waits for another program to finish with the store.
pub const lock_wait = 10s

pub data Absence { name: Text, reason: Text }
pub data Found { drives: List<Drive> = [], absences: List<Absence> = [] }

// Changes nothing. A drive that another program holds for longer than `wait` is a failure, and
// never counts as absent, or each program could go on to edit a drive of its own.
pub fn find(paths: [Path], wait: Duration) -> Found {
  var found = Found {}, files = List<(io.File, io.Stat)>()
  for path in paths {
    {
      file = open(path)
      stat = file.stat()
      if files.any(((_, other)) => other.is_same_file(stat)) { fail Problem.same_file }

      // This comes before the lock, so that a new drive that's being made holds nobody up. A bad
      // sector mustn't rule the drive out here, since the header's other copy may be good.
      if (drive.is_unfinished(file) catch _ { false }) {
        found.note(file.name, "it's empty or unfinished")
      } else {
        files.push((file, stat))
      }
    } catch io.Error(error) {
      found.note(error.path, "{error.reason}")
    }
  }

  // Two programs may name the drives in different orders, and mustn't each lock one.
  for at in List
      .filled_by(files.size, at => at)
      .sorted_by(at => (files[at].1.device, files[at].1.inode)) {
    files[at].0.lock(wait) catch error {
      fail if error.reason is :busy { Problem.in_use } else { Problem.cannot_lock(error) }
    }
  }

  for (file, _) in take files {
    name = copy file.name
    match take Drive.load(file) {
      some(loaded) => found.drives.push(loaded)
      none => found.note(name, "it has no readable header")
    }
  }

  if found.drives is [first, second] { check_same_store(first, second) }
  found
}

pub fn check_same_store(first: Drive, second: Drive) {
  if first.header.store != second.header.store or first.header.geometry != second.header.geometry {
    fail Problem.different_stores
  }
}

fn Found.note(edit self, name: Str, reason: Str) { @absences.push(Absence { name, reason }) }

// A drive that has turned read-only may hold the latest edits, so its header still has a say.
fn open(path: Path) -> io.File {
  io.open_to_write(path, create: false) catch error {
    if error.reason is not :read_only | :denied { fail error }
    io.open(path)
  }
}
