// Decides, for one page, which drive's copy is the current one.
import ./page { Contents, Page, PageNumber, Reading }

type Choice =
  | both(Page)    // They're good, and the same.
  | first(Page)   // The first is current, and replaces the second.
  | second(Page)  // The second is current, and replaces the first.
  | neither       // The current copy is damaged on every drive that had it.
  | unknown       // A copy that may be the only current one can't be read, so nothing is written.

// `may_be_stale` says that the second drive may have missed a write of this page. The first then
// wins whatever the generations are, since the second may hold a write that was cut short by a
// crash, and that nobody has seen since.
fn choose(first: Reading, second: Reading, may_be_stale: Bool) -> Choice {
  // A damaged copy is never chosen.
  claim if result is :first(page) | :both(page) { first.page() == page }
  claim if result is :second(page) | :both(page) { second.page() == page }

  // A good copy is replaced only by one that's as new, or that's on the drive that stayed.
  claim if first is :good(kept, _) and result is not :first(_) | :both(_) {
    result is :second(_)
      and not may_be_stale
      and second is :good(other, _)
      and other.generation > kept.generation
  }

  claim if second is :good(kept, _) and not may_be_stale and result is not :second(_) | :both(_) {
    result is :first(_) and first is :good(other, _) and other.generation >= kept.generation
  }

  // A copy that may be stale is used only if it has the checksum of the damaged current one.
  claim if may_be_stale and result is :second(_) {
    first is :damaged(wanted) and second is :good(_, checksum) and checksum == wanted
  }

  // A page isn't given up for lost while a copy that may be current can't be read.
  claim if result is :neither { first is :damaged(_) and second is not :unreadable }

  // Two good copies are left as they are only if they're the same.
  claim (result is :both(_))
    == (first is :good(one, _) and second is :good(other, _) and one == other)

  match (first, second) {
    (:good(one, _), :good(other, _)) if one == other => :both(one)
    (:good(one, _), :good(other, _)) if other.generation > one.generation and not may_be_stale =>
      :second(other)
    (:good(one, _), _) => :first(one)
    (_, :good(other, _)) if not may_be_stale => :second(other)
    (:damaged(wanted), :good(other, checksum)) if checksum == wanted => :second(other)
    (:damaged(_), :good(_, _) | :damaged(_)) => :neither
    (:unreadable, _) | (_, :unreadable) => :unknown
  }
}

// What has to be done to one drive's copy.
pub type Need =
  | nothing
  | overwriting
  | healing  // It's damaged or unreadable, and is overwritten with the other drive's good one.

// The page that both drives should hold, and what the first and the second need for that.
pub data Repair { page: Page, needs: [Need; 2] }

pub fn Repair.writes(self, at: Int) -> Bool { @needs[at] is not :nothing }

// Returns none if it isn't safe to write either drive.
pub fn plan_repair(
  number: PageNumber,
  first: Reading,
  second: Reading,
  may_be_stale: Bool,
) -> Repair? {
  // A drive is left alone only if it already has the page, so the two end up the same.
  claim if result is some(repair) {
    (repair.writes(0) or first.page() == repair.page)
      and (repair.writes(1) or second.page() == repair.page)
  }

  // A good page on the first drive gives way only to a later one, from a drive that missed nothing.
  claim if first is :good(kept, _) and result is some(repair) and repair.writes(0) {
    is_filled_from(repair.page, kept, second.page())
      or (not may_be_stale
        and second is :good(later, _)
        and later.generation > kept.generation
        and stands_for(repair.page, later, kept))
  }

  // Nor does one on the second drive give way to an earlier one, unless that drive may be stale.
  claim if second is :good(kept, _)
      and not may_be_stale
      and result is some(repair)
      and repair.writes(1) {
    is_filled_from(repair.page, kept, first.page())
      or (first is :good(later, _)
        and later.generation >= kept.generation
        and stands_for(repair.page, later, kept))
  }

  // A page that isn't put in doubt is a good copy that can be trusted.
  claim if result is some(repair) and not repair.page.is_in_doubt {
    first.page() == repair.page
      or (second is :good(page, checksum)
        and page == repair.page
        and (not may_be_stale or first == :damaged(checksum)))
  }

  claim if result is some(repair) {
    repair.page.number == number or first.page() == repair.page or second.page() == repair.page
  }

  // A good current copy is always found, unless it waits to see what there is to salvage.
  claim if first is :good(_, _) or (second is :good(_, _) and not may_be_stale) {
    if result is some(repair) {
      stands_for(repair.page, first.page(), second.page())
        or stands_for(repair.page, second.page(), first.page())
    } else {
      may_be_stale
        and second is :unreadable
        and first is :good(page, _)
        and page.is_in_doubt
        and page.contents.size == 0
    }
  }

  // There's something left to salvage if either copy had anything.
  claim if result is some(repair) {
    leaves_something(first.page(), repair.page) and leaves_something(second.page(), repair.page)
  }

  // A copy that's merely stale isn't healed, and nor is a page that's put in doubt.
  claim if result is some(repair) {
    (repair.needs[0] is :healing) == (first.page() is none and second.page() == repair.page)
      and (repair.needs[1] is :healing) == (second.page() is none and first.page() == repair.page)
  }

  match take choose(first, second, may_be_stale) {
    :both(page) => Repair { page, needs: [:nothing, :nothing] }
    // An empty page in doubt takes the contents of the copy that it would overwrite. If that's a
    // returning drive's and can't be read, it waits to see them.
    :first(page) if is_empty_in_doubt(page) and has_contents(second) =>
      rescue(number, second, first)
    :second(page) if is_empty_in_doubt(page) and has_contents(first) =>
      rescue(number, first, second)
    :first(page) if is_empty_in_doubt(page) and may_be_stale and second is :unreadable => none
    :first(page) => Repair { page, needs: [:nothing, need_of(second)] }
    :second(page) => Repair { page, needs: [need_of(first), :nothing] }
    :neither => rescue(number, second, first)
    :unknown => none
  }
}

fn is_empty_in_doubt(page: Page) -> Bool { page.is_in_doubt and page.contents.is_empty() }

fn has_contents(reading: Reading) -> Bool {
  reading is :good(page, _) and not page.contents.is_empty()
}

fn need_of(replaced: Reading) -> Need {
  if replaced is :good(_, _) { :overwriting } else { :healing }
}

// Gives both drives a page in doubt, with whatever `source` holds.
fn rescue(number: PageNumber, source: Reading, other: Reading) -> Repair {
  Repair { page: page_in_doubt(number, source, other), needs: [:overwriting, :overwriting] }
}

// Returns a page in doubt that has whatever `source` holds, and outranks both copies.
pub fn page_in_doubt(number: PageNumber, source: Reading, other: Reading = :unreadable) -> Page {
  claim result.number == number and result.is_in_doubt

  contents = source.page()?.contents else []
  Page { number, generation: next_generation([source, other]), contents, is_in_doubt: true }
}

pub fn next_generation(copies: [Reading]) -> u64 {
  claim every reading in copies {
    if reading is :good(page, _) { page.generation < result }
  }

  (copies.filter_map(reading => reading.page()?.generation).max() else 0) + 1
}

// `current` is in doubt and empty. `page` is in doubt too, with the other's contents, and outranks
// both.
pub spec fn is_filled_from(page: Page, current: Page?, replaced: Page?) -> Bool {
  current is some(empty)
    and empty.is_in_doubt
    and empty.contents.size == 0
    and replaced is some(donor)
    and page.is_in_doubt
    and page.contents == donor.contents
    and page.generation > max(empty.generation, donor.generation)
}

pub spec fn stands_for(page: Page, current: Page?, replaced: Page?) -> Bool {
  current == page or is_filled_from(page, current, replaced)
}

// Writing `page` over `was` doesn't leave a page in doubt empty where there had been contents.
pub spec fn leaves_something(was: Page?, page: Page) -> Bool {
  if page.is_in_doubt and page.contents.size == 0 and was is some(lost) { lost.contents.size == 0 }
}
