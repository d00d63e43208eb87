// One of the two files. It's made of blocks: two copies of the header, a spare, and the pages.
//
// A power cut can tear the block that's being written, and the other drive may not be there
// afterward. So a page goes to the spare block before it's written in place, and the two copies of
// the header are written in turn.
//
// This file has the drive's state and its blocks, and each of its jobs has a part in drive/.
part drive/making, drive/headers, drive/pages, drive/recovery, drive/refilling, drive/terms

import file_details
import io
import ./geometry { Geometry, Regions, Region }
import ./header { Header, SavedHeader }
import ./logbook { Logbook }
import ./page { Page, PageNumber, Reading, block_size, max_listed }

const spare_at = 2 * block_size
const pages_at = 3 * block_size

pub type Drive {
  file: io.File,
  // Nothing more is written to it. Either the system refuses that, or it failed to record damage,
  // and stays in use so that its good pages can be read. The user is told "read-only" of both.
  pub readonly is_read_only: Bool = false,
  pub readonly header: Header,
  // The number of the header's next save, whose last bit says which copy to write first. That's
  // the one that's less sure to be on the drive, so a power cut can't tear the only good one.
  next_save: u64,
  do_copies_agree: Bool,
  is_recovered: Bool = false,  // What the last run was writing is finished, or undone.
  size: Int,                   // The file's, when it was last measured or set.
  // The regions that may lack pages because the file was cut short, until they're mended.
  pub readonly cut_off: Regions = Set(),
  saved_cut_regions: u16 = 0,
  // The pages of an interrupted refill, which may only be in memory. They're all in one region.
  unsure: List<PageNumber> = [],
  // The page whose bad copy is being overwritten. If the drive fails, the other records it.
  pub readonly mending: PageNumber? = none,
  // A change to this is only in memory until the next save of the header, which includes it.
  pub logbook: Logbook = Logbook {},
  pub readonly saved_logbook: Logbook = Logbook {},
  // For proofs only: each page as it was last saved or inspected, since `recover`. What `refill`
  // copies counts once it's inspected.
  pub readonly seen: ProofOnly<SpecMap<PageNumber, Page>> = proof_only(SpecMap<PageNumber, Page>()),
}
  claim every method except [forget, recover, inspect, write, catch_up] {
    identical(@seen, old @seen)
  }

pub fn Drive.stop_writing(edit self) { @is_read_only = true }

pub fn is_read_only_error(error: io.Error) -> Bool { error.reason is :read_only | :denied }

pub fn Drive.name(self) -> Str { @file.name }

// Fails if the file has been moved or cut short.
pub fn Drive.check_is_at(self, path: Path) {
  named = io.stat(path) else fail @file.error(:missing)
  if not named.is_same_file(@file.stat()) or named.size < @size { fail @file.error(:changed) }
}

pub fn Drive.is_marked(self, number: PageNumber) -> Bool {
  @header.marks.has(@header.geometry.region_of(number))
}

pub fn Drive.is_cut_off(self, number: PageNumber) -> Bool {
  @cut_off.has(@header.geometry.region_of(number))
}

fn Drive.write_at(self, at: Int, block: [u8]) {
  if @is_read_only { fail @file.error(:read_only) }
  @file.write_at(at, block)
}

fn Drive.resize(self, size: Int) {
  if @is_read_only { fail @file.error(:read_only) }
  @file.resize(size)
}

fn Drive.read_spare(self) -> Reading {
  block = read_blocks(@file, spare_at, 1) catch _ { return :unreadable }
  page.decode(block, @header.store)
}

fn Drive.blank_spare(self) { @write_at(spare_at, [u8(0); block_size]) }

fn offset_of(number: PageNumber) -> Int {
  // No page overlaps the headers, the spare or another page.
  claim result == (3 + number) * 4096

  pages_at + number * block_size
}

fn full_size(geometry: Geometry) -> Int { pages_at + geometry.pages * block_size }

// What's past the end of a file that has been cut short reads as zeros, so a page that lost only
// its padding is still good.
fn read_blocks(file: io.File, at: Int, count: Size) -> List<u8> {
  var blocks = List.filled(count * block_size, u8(0))
  _ = file.read_at(at, edit blocks)
  blocks
}
