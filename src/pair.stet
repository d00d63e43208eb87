// Finds, locks and reads whichever of the drives are there.
import io
import ./drive { Drive }
import ./problem { Problem }

// How long a command waits for another program to finish with the store.
pub const lock_wait = 10s

pub data Absence { name: Text, reason: Text }
pub data Found { drives: List<Drive> = [], absences: List<Absence> = [] }

// A file that's open, and may turn out to be a drive.
type Candidate { path: Path, file: io.File, stat: io.Stat, is_read_only: Bool }

// Changes nothing. A drive that another program holds for longer than `wait` is a failure, and
// never counts as absent, or each program could go on to edit a drive of its own.
pub fn find(paths: [Path], wait: Duration) -> Found {
  claim never uses files except [files.read, io.open_to_write, io.File.lock]
  claim before io.open_to_write(_, may_create, _) { not may_create }
  claim if succeeds { io.File.lock never failed }
  claim if succeeds and result.drives is [first, second] {
    first.header.store == second.header.store and first.header.geometry == second.header.geometry
  }

  var found = Found {}
  candidates = found.open_all(paths)
  lock_all(candidates, wait)
  found.load_all(candidates)
  found
}

// This is like `find`, but it takes no lock, so the drives are only for reading.
pub fn peek(paths: [Path]) -> Found {
  claim never uses files except [files.read, io.open_to_write]
  claim before io.open_to_write(_, may_create, _) { not may_create }

  var found = Found {}
  found.load_all(found.open_all(paths))
  found
}

fn Found.open_all(edit self, paths: [Path]) -> List<Candidate> {
  var candidates = List<Candidate>()
  for path in paths {
    {
      (file, is_read_only) = open(path)
      stat = file.stat()
      if candidates.any(other => other.stat.is_same_file(stat)) { fail Problem.same_file }

      // This comes before the lock, so that a new drive that's being made holds nobody up. A bad
      // sector mustn't rule the drive out here, since the header's other copy may be good.
      if (drive.is_unfinished(file) catch _ { false }) {
        @note(file.name, "it's empty or unfinished")
      } else {
        candidates.push(Candidate { path, file, stat, is_read_only })
      }
    } catch io.Error(error) {
      @note(error.path, "{error.reason}")
    }
  }

  candidates
}

fn Found.load_all(edit self, take candidates: List<Candidate>) {
  for candidate in take candidates {
    name = copy candidate.file.name
    match take Drive.load(take candidate.file, candidate.is_read_only) {
      some(loaded) => @drives.push(loaded)
      none => @note(name, "it has no readable header")
    }
  }

  if @drives is [first, second] { check_same_store(first, second) }
}

pub fn check_same_store(first: Drive, second: Drive) {
  if not is_same_store(first, second) { fail Problem.different_stores }
}

pub fn is_same_store(first: Drive, second: Drive) -> Bool {
  first.header.store == second.header.store and first.header.geometry == second.header.geometry
}

fn Found.note(edit self, name: Str, reason: Str) { @absences.push(Absence { name, reason }) }

// Returns the file, and whether it can only be read. A drive that has turned read-only may hold the
// latest edits, so its header still has a say.
fn open(path: Path) -> (io.File, Bool) {
  claim after io.open_to_write(_, _, _) failed error {
    error.reason is not :read_only | :denied or io.open(path) called
  }

  claim if fails { io.open never returned _ }

  file = io.open_to_write(path, create: false) catch error {
    if not drive.is_read_only_error(error) { fail error }
    return (io.open(path), true)
  }

  (file, false)
}

fn lock_all(candidates: [Candidate], wait: Duration) {
  deadline = Clock.monotonic() + wait

  // Two programs may name the drives in different orders, and mustn't each lock one.
  order = List
    .filled_by(candidates.size, at => at)
    .sorted_by(at => (candidates[at].stat.device, candidates[at].stat.inode))

  // The program that has the later drive may be about to take back the earlier, so that one is left
  // free during the wait.
  if order is [_, .., later] { candidates[later].wait_until_free(wait) }
  for at in order { candidates[at].lock(max(deadline - Clock.monotonic(), 0s)) }
}

// The lock is taken through a second handle, and ends with it.
fn Candidate.wait_until_free(self, wait: Duration) {
  (file, is_read_only) = open(@path) catch _ { return }  // The lasting lock still does the waiting.
  Candidate { path: @path, file: take file, stat: @stat, is_read_only }.lock(wait)
}

// A file that's open only to read can't have an exclusive lock. A shared one still keeps out every
// program that could write it.
fn Candidate.lock(self, wait: Duration) {
  @file.lock(wait, shared: @is_read_only) catch error {
    fail if error.reason is :busy { Problem.in_use } else { Problem.cannot_lock(error) }
  }
}
