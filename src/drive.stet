// One of the two files. It's made of blocks: two copies of the header, a spare, and the pages.
//
// A power cut can tear the block that's being written, and the other drive may not be there
// afterward. So a page goes to the spare block before it's written in place, and the two copies of
// the header are written in turn.
//
// This file has the drive's state and its blocks, and each of its jobs has a part in drive/.
part drive/making, drive/headers, drive/pages, drive/recovery, drive/refilling, drive/terms

import file_details
import io
import ./geometry { Geometry, Marks, Region }
import ./header { Header, SavedHeader }
import ./logbook { Logbook }
import ./page { Page, PageNumber, Reading, block_size, max_listed }
import ./ranges { Ranges }

const spare_at = 2 * block_size
const pages_at = 3 * block_size

pub type Drive {
  file: io.File,
  pub readonly is_read_only: Bool = false,
  pub readonly header: Header,
  // The number of the header's next save, whose last bit says which copy to write first. That's
  // the one that's less sure to be on the drive, so a power cut can't tear the only good one.
  next_save: u64,
  do_copies_agree: Bool,
  is_recovered: Bool = false,  // What the last run was writing is finished, or undone.
  size: Int,                   // The file's, when it was last measured or set.
  // The regions that may lack pages because the file was cut short, until they're mended.
  pub readonly cut_off: Marks = Set(),
  saved_cut_regions: u16 = 0,
  // The pages of an interrupted refill, which may only be in memory. They're all in one region.
  unsure: List<PageNumber> = [],
  // The page whose bad copy is being overwritten. If the drive fails, the other records it.
  pub readonly mending: PageNumber? = none,
  // Each save of the header includes this.
  pub readonly logbook: Logbook = Logbook {},
  pub readonly saved_logbook: Logbook = Logbook {},
  // For proofs only: each page as it was last saved or inspected, since `recover`. What `refill`
  // copies counts once it's inspected.
  pub readonly seen: ProofOnly<SpecMap<PageNumber, Page>> = proof_only(SpecMap<PageNumber, Page>()),
}
  claim every method except [forget, recover, inspect, write, catch_up] {
    identical(@seen, old @seen)
  }

pub fn Drive.note_read_only(edit self) { @is_read_only = true }

pub fn is_read_only_error(error: io.Error) -> Bool { error.reason is :read_only | :denied }

pub fn Drive.count_mended(edit self, pages: Size) { @logbook.mended += u64(pages) }

pub fn Drive.set_logbook(edit self, take logbook: Logbook) { @logbook = logbook }

// Lists just `in_doubt` among the pages from `first` to `end`, which have been read or written.
pub fn Drive.relist(edit self, first: Int, end: Int, in_doubt: Ranges) {
  @logbook.in_doubt.remove(first, end)
  @logbook.in_doubt = @logbook.in_doubt.union(in_doubt)
}

// Call this when either drive's copy is found damaged or unreadable.
pub fn Drive.list_unmended(edit self, number: PageNumber) {
  @logbook.unmended.add(number, number + 1)
}

// Call this when a read error leaves no good copy.
pub fn Drive.list_unreadable(edit self, number: PageNumber) {
  @logbook.in_doubt.add(number, number + 1)
}

pub fn Drive.note_good(edit self, first: Int, end: Int) { @logbook.note_good(first, end) }

// The other drive has failed, so this one has to remember the damage that's been found.
pub fn Drive.outlive(edit self, failed_mend: PageNumber?) {
  if failed_mend is some(number) {
    @list_unmended(number)
    @logbook.failed_mend = number
  }

  if not @logbook.unmended.is_empty() { @save_damage() }
}

pub fn Drive.name(self) -> Str { @file.name }

// Fails if the file has been moved or cut short.
pub fn Drive.check_is_at(self, path: Path) {
  named = io.stat(path) else fail @file.error(:missing)
  if not named.is_same_file(@file.stat()) or named.size < @size { fail @file.error(:changed) }
}

pub fn Drive.is_marked(self, number: PageNumber) -> Bool {
  @header.marks.has(@header.geometry.region_of(number))
}

pub fn Drive.is_cut_off(self, number: PageNumber) -> Bool {
  @cut_off.has(@header.geometry.region_of(number))
}

fn Drive.write_at(self, at: Int, block: [u8]) {
  if @is_read_only { fail @file.error(:read_only) }
  @file.write_at(at, block)
}

fn Drive.resize(self, size: Int) {
  if @is_read_only { fail @file.error(:read_only) }
  @file.resize(size)
}

fn Drive.read_spare(self) -> Reading {
  block = read_blocks(@file, spare_at, 1) catch _ { return :unreadable }
  page.decode(block, @header.store)
}

fn Drive.blank_spare(self) { @write_at(spare_at, [u8(0); block_size]) }

fn offset_of(number: PageNumber) -> Int {
  // No page overlaps the headers, the spare or another page.
  claim result == (3 + number) * 4096

  pages_at + number * block_size
}

fn full_size(geometry: Geometry) -> Int { pages_at + geometry.pages * block_size }

// What's past the end of a file that has been cut short reads as zeros, so a page that lost only
// its padding is still good.
fn read_blocks(file: io.File, at: Int, count: Size) -> List<u8> {
  var blocks = List.filled(count * block_size, u8(0))
  _ = file.read_at(at, edit blocks)
  blocks
}
