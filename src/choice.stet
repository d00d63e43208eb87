// Decides, for one page, which drive's copy is the current one.
import ./page { Reading }

pub type Choice =
  | both     // They're good, and the same.
  | first    // The first is current, and replaces the second.
  | second   // The second is current, and replaces the first.
  | neither  // The current copy is damaged on every drive that had it.
  | unknown  // A copy that may be the only current one can't be read, so nothing is written.

// `may_be_stale` says that the second drive may have missed a write of this page. The first then
// wins whatever the generations are, since the second may hold a write that was cut short by a
// crash, and that nobody has seen since.
pub fn choose(first: Reading, second: Reading, may_be_stale: Bool) -> Choice {
  // A damaged copy is never chosen.
  claim if result is :first | :both { first is :good(_, _) }
  claim if result is :second | :both { second is :good(_, _) }

  // A good copy is replaced only by one that's as new, or that's on the drive that stayed.
  claim if first is :good(kept, _) and result is not :first | :both {
    result is :second
      and not may_be_stale
      and second is :good(other, _)
      and other.generation > kept.generation
  }

  claim if second is :good(kept, _) and not may_be_stale and result is not :second | :both {
    result is :first and first is :good(other, _) and other.generation >= kept.generation
  }

  // A copy that may be stale is used only if it has the checksum of the damaged current one.
  claim if may_be_stale and result is :second {
    first is :damaged(wanted) and second is :good(_, checksum) and checksum == wanted
  }

  // A page isn't given up for lost while a copy that may be current can't be read.
  claim if result is :neither { first is :damaged(_) and second is not :unreadable }

  // Two good copies are left as they are only if they're the same.
  claim (result is :both) == (first is :good(one, _) and second is :good(other, _) and one == other)

  match (first, second) {
    (:good(one, _), :good(other, _)) if one == other => :both
    (:good(one, _), :good(other, _)) if other.generation > one.generation and not may_be_stale =>
      :second
    (:good(_, _), _) => :first
    (_, :good(_, _)) if not may_be_stale => :second
    (:damaged(wanted), :good(_, checksum)) => if checksum == wanted { :second } else { :neither }
    (:damaged(_), :damaged(_)) => :neither
    (:unreadable, _) | (_, :unreadable) => :unknown
  }
}
