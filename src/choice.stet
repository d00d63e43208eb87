// Decides, for one page, which drive's copy is the current one.
import ./page { Contents, Page, PageNumber, Reading }

type Choice =
  | both     // They're good, and the same.
  | first    // The first is current, and replaces the second.
  | second   // The second is current, and replaces the first.
  | neither  // The current copy is damaged on every drive that had it.
  | unknown  // A copy that may be the only current one can't be read, so nothing is written.

// `may_be_stale` says that the second drive may have missed a write of this page. The first then
// wins whatever the generations are, since the second may hold a write that was cut short by a
// crash, and that nobody has seen since.
fn choose(first: Reading, second: Reading, may_be_stale: Bool) -> Choice {
  // A damaged copy is never chosen.
  claim if result is :first | :both { first is :good(_, _) }
  claim if result is :second | :both { second is :good(_, _) }

  // A good copy is replaced only by one that's as new, or that's on the drive that stayed.
  claim if first is :good(kept, _) and result is not :first | :both {
    result is :second
      and not may_be_stale
      and second is :good(other, _)
      and other.generation > kept.generation
  }

  claim if second is :good(kept, _) and not may_be_stale and result is not :second | :both {
    result is :first and first is :good(other, _) and other.generation >= kept.generation
  }

  // A copy that may be stale is used only if it has the checksum of the damaged current one.
  claim if may_be_stale and result is :second {
    first is :damaged(wanted) and second is :good(_, checksum) and checksum == wanted
  }

  // A page isn't given up for lost while a copy that may be current can't be read.
  claim if result is :neither { first is :damaged(_) and second is not :unreadable }

  // Two good copies are left as they are only if they're the same.
  claim (result is :both) == (first is :good(one, _) and second is :good(other, _) and one == other)

  match (first, second) {
    (:good(one, _), :good(other, _)) if one == other => :both
    (:good(one, _), :good(other, _)) if other.generation > one.generation and not may_be_stale =>
      :second
    (:good(_, _), _) => :first
    (_, :good(_, _)) if not may_be_stale => :second
    (:damaged(wanted), :good(_, checksum)) => if checksum == wanted { :second } else { :neither }
    (:damaged(_), :damaged(_)) => :neither
    (:unreadable, _) | (_, :unreadable) => :unknown
  }
}

// The page that both drives should hold, and which of them need it written.
pub data Repair {
  page: Page,
  mends_first: Bool,
  mends_second: Bool,
  // The drive, 0 or 1, whose damaged or unreadable copy is replaced with the other's good one.
  heals: Int? = none,
}

// Returns none if it isn't safe to write either drive.
pub fn plan_repair(
  number: PageNumber,
  first: Reading,
  second: Reading,
  may_be_stale: Bool,
) -> Repair? {
  // A drive is left alone only if it already has the page, so the two end up the same.
  claim if result is some(repair) {
    (repair.mends_first or first.page() == repair.page)
      and (repair.mends_second or second.page() == repair.page)
  }

  // A good page on the first drive gives way only to a later one, from a drive that missed nothing.
  claim if first is :good(kept, _) and result is some(repair) and repair.mends_first {
    is_filled_from(repair.page, kept, second.page())
      or (not may_be_stale
        and second is :good(later, _)
        and later.generation > kept.generation
        and stands_for(repair.page, later, kept))
  }

  // Nor does one on the second drive give way to an earlier one, unless that drive may be stale.
  claim if second is :good(kept, _)
      and not may_be_stale
      and result is some(repair)
      and repair.mends_second {
    is_filled_from(repair.page, kept, first.page())
      or (first is :good(later, _)
        and later.generation >= kept.generation
        and stands_for(repair.page, later, kept))
  }

  // A page that isn't put in doubt is a good copy that can be trusted.
  claim if result is some(repair) and not repair.page.is_in_doubt {
    first.page() == repair.page
      or (second is :good(page, checksum)
        and page == repair.page
        and (not may_be_stale or first == :damaged(checksum)))
  }

  claim if result is some(repair) {
    repair.page.number == number or first.page() == repair.page or second.page() == repair.page
  }

  // A good current copy is always found, unless it waits to see what there is to salvage.
  claim if first is :good(_, _) or (second is :good(_, _) and not may_be_stale) {
    if result is some(repair) {
      stands_for(repair.page, first.page(), second.page())
        or stands_for(repair.page, second.page(), first.page())
    } else {
      may_be_stale
        and second is :unreadable
        and first is :good(page, _)
        and page.is_in_doubt
        and page.contents.size == 0
    }
  }

  // There's something left to salvage if either copy had anything.
  claim if result is some(repair) {
    leaves_something(first.page(), repair.page) and leaves_something(second.page(), repair.page)
  }

  // A copy that's merely stale isn't healed, and nor is a page that's put in doubt.
  claim if result is some(repair) {
    (repair.heals == 0) == (first.page() is none and second.page() == repair.page)
      and (repair.heals == 1) == (second.page() is none and first.page() == repair.page)
  }

  if may_be_stale and has_nothing_to_salvage(first) and second is :unreadable { return none }

  chosen = choose(first, second, may_be_stale)
  rescued = if chosen is :second { to_rescue(second, first) } else { to_rescue(first, second) }
  if rescued is some(contents) {
    page = Page {
      number,
      generation: next_generation([first, second]),
      contents,
      is_in_doubt: true,
    }

    return Repair { page, mends_first: true, mends_second: true }
  }

  heals: Int? = if first.page() is none { 0 } else if second.page() is none { 1 } else { none }
  match (chosen, first, second) {
    (:both, :good(page, _), _) => Repair { page, mends_first: false, mends_second: false }
    (:first, :good(page, _), _) => Repair { page, mends_first: false, mends_second: true, heals }
    (:second, _, :good(page, _)) => Repair { page, mends_first: true, mends_second: false, heals }
    (:neither, _, _) => Repair {
      page: salvage(number, second),
      mends_first: true,
      mends_second: true,
    }
    (:unknown, _, _) => none
    else => panic("a copy that isn't good was chosen")
  }
}

// A page in doubt with nothing to salvage takes the contents of the good copy that it replaces.
fn to_rescue(current: Reading, replaced: Reading) -> Contents? {
  lost = try replaced.page()
  if has_nothing_to_salvage(current) and not lost.contents.is_empty() {
    lost.contents
  } else {
    none
  }
}

fn has_nothing_to_salvage(reading: Reading) -> Bool {
  reading is :good(page, _) and page.is_in_doubt and page.contents.is_empty()
}

// `current` is in doubt and empty. `page` is in doubt too, with the other's contents, and outranks
// both.
pub spec fn is_filled_from(page: Page, current: Page?, replaced: Page?) -> Bool {
  current is some(empty)
    and empty.is_in_doubt
    and empty.contents.size == 0
    and replaced is some(donor)
    and page.is_in_doubt
    and page.contents == donor.contents
    and page.generation > max(empty.generation, donor.generation)
}

pub spec fn stands_for(page: Page, current: Page?, replaced: Page?) -> Bool {
  current == page or is_filled_from(page, current, replaced)
}

// Writing `page` over `was` doesn't leave a page in doubt empty where there had been contents.
pub spec fn leaves_something(was: Page?, page: Page) -> Bool {
  if page.is_in_doubt and page.contents.size == 0 and was is some(lost) { lost.contents.size == 0 }
}

// Returns a page that's in doubt, and has whatever a copy that may be stale still holds.
pub fn salvage(number: PageNumber, stale: Reading) -> Page {
  claim result.number == number and result.is_in_doubt

  contents = stale.page()?.contents else []
  Page { number, generation: next_generation([stale]), contents, is_in_doubt: true }
}

pub fn next_generation(copies: [Reading]) -> u64 {
  claim every reading in copies {
    if reading is :good(page, _) { page.generation < result }
  }

  (copies.filter_map(reading => reading.page()?.generation).max() else 0) + 1
}
