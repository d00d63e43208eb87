// What can go wrong in one run of a generated history. Each history narrows `Mishap` to the kinds
// that its model can follow.
import file_details
import system { FakeDisk }
import ./bench { Side }
import ./faults { Faults }
import ./problem { Problem }

// This only names the kind of fake. The helpers act on the calling test's own disk.
with Fs, Disk, FileInfo, FileControl = FakeDisk.new()

pub type Delay = Int where 0 <= it < 40  // how many writes and syncs succeed first
type Number = Int where 0 <= it < 7

pub type Mishap =
  | nothing
  | left_open  // The store isn't closed, as if the program were killed between jobs.
  | kill(Delay)
  | power_cut(Delay, luck: u8)
  | disk_error(Delay)
  | two_disk_errors(Delay, Delay)
  | away(Side)
  | read_only(Side)
  | full(Side)
  | unwritable(Side, Number)
  | unreadable(Side, Number)

// The kinds that most of the histories draw.
pub type UsualMishap = Mishap where it is :nothing | :left_open | :power_cut(_, _) | :disk_error(_)

// Does the work under the mishap, and then puts the disk right. Where the mishap has `faults`, the
// work itself has to provide them as its Disk.
pub fn Mishap.befall<E>(self, work: fn() fails E) {
  match self {
    :power_cut(delay, _) => Disk.power_loss_after = delay
    :disk_error(delay) => Disk.failing_changes = [delay]
    :two_disk_errors(first, second) => Disk.failing_changes = [first, second]
    :away(side) => Fs.denied = [side.name]
    :read_only(side) => file_details.chmod(side.path(), 0o444)
    :nothing | :left_open | :kill(_) | :full(_) | :unwritable(_, _) | :unreadable(_, _) => {}
  }

  work()
  (Disk.power_loss_after, Disk.failing_changes, Fs.denied) = (-1, [], [])
  if self is :power_cut(_, luck) { Disk.restart(luck) }
  if self is :read_only(side) { file_details.chmod(side.path(), 0o644) }
}

// This is `befall`, for work that may fail in any way.
pub fn Mishap.interrupt(self, work: fn() fails Problem) {
  @befall(() => work() catch _ {})
}

pub fn Mishap.faults(self) -> Faults {
  match self {
    :kill(delay) => Faults { killed_after: delay }
    :full(side) => Faults { full: [side] }
    :unwritable(side, number) => Faults { unwritable: [(side, number)] }
    :unreadable(side, number) => Faults { unreadable: [(side, number)] }
    else => Faults {}
  }
}
