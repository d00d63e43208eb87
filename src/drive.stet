// One of the two files. It's made of blocks: two copies of the header, a spare, and the pages.
//
// A power cut can tear the block that's being written, and the other drive may not be there
// afterward. So a page goes to the spare block before it's written in place, and the two copies of
// the header are written in turn.
//
// A write past the end of a file that was cut short would hide the gap. So pages are only written
// to a file of full size, and a short one gets its size back only once its header tells of the gap.
// Pages that fill the gap can read as good after a failed sync, so the spare block lists them until
// they're known to be durable.
import file_details
import io
import ./geometry { Geometry, Marks, Region }
import ./header { Header, SavedHeader }
import ./logbook { Logbook }
import ./page { Page, PageNumber, Reading, block_size, max_listed }
import ./ranges { Ranges }

const spare_at = 2 * block_size
const pages_at = 3 * block_size

// A new file begins with this until all its pages are there.
const unfinished_label = "an unfinished mirror drive"
const pages_per_write = 256

pub type Drive {
  file: io.File,
  pub readonly is_read_only: Bool = false,
  pub readonly header: Header,
  // The number of the header's next save, whose last bit says which copy to write first. That's
  // the one that's less sure to be on the drive, so a power cut can't tear the only good one.
  next_save: u64,
  do_copies_agree: Bool,
  is_recovered: Bool = false,  // What the last run was writing is finished, or undone.
  size: Int,                   // The file's, when it was last measured or set.
  // The regions that may lack pages because the file was cut short, until they're mended.
  pub readonly cut_off: Marks = Set(),
  saved_cut_regions: u16 = 0,
  // The pages of an interrupted refill, which may only be in memory. They're all in one region.
  unsure: List<PageNumber> = [],
  // The page whose bad copy is being overwritten. If the drive fails, the other records it.
  pub readonly mending: PageNumber? = none,
  // Each save of the header includes this.
  pub readonly logbook: Logbook = Logbook {},
  pub readonly saved_logbook: Logbook = Logbook {},
  // For proofs only: each page as it was last saved or inspected, since `recover`. What `refill`
  // copies counts once it's inspected.
  pub readonly seen: ProofOnly<SpecMap<PageNumber, Page>> = proof_only(SpecMap<PageNumber, Page>()),
}
  claim every method except [forget, recover, inspect, write, catch_up] {
    identical(@seen, old @seen)
  }

// Makes a drive whose pages are all empty. It fails with `exists` if the file holds anything but
// an earlier attempt.
pub fn create(
  path: Path,
  header: Header,
  is_in_doubt: Bool = false,
  logbook: Logbook = Logbook {},
) {
  claim before io.File.write_at(_, _, _) { last is_unfinished returned true }
  claim before io.File.resize(_, _) { last is_unfinished returned true }
  claim before io.remove(_, _) { last is_unfinished returned true }

  // Only an ordinary file is ever taken for one.
  claim before is_unfinished(_) { last io.File.stat returned stat and stat.kind is :file }

  file = io.open_to_write(path)
  if file.stat().kind is not :file { fail file.error(:not_file) }
  file.lock(0s)
  if not is_unfinished(file) { fail file.error(:exists) }

  format(file, header, is_in_doubt) catch error {
    remove(path)  // It may have filled the disk.
    fail error
  }

  size = full_size(header.geometry)
  var drive = Drive { file, header, next_save: 1, do_copies_agree: false, size, logbook }
  drive.save(header)
}

// Removes a drive that has just been made. A link to it stays, or the next attempt would put the
// drive where the link was, on another disk.
pub fn remove(path: Path) { io.remove(file_details.resolve_link(path)) }

fn format(file: io.File, header: Header, is_in_doubt: Bool) {
  file.resize(0)
  file.write_at(0, unfinished_label)
  file.sync()
  file.write_at(block_size, [u8(0); 2 * block_size])  // No later write should need more space.
  for first in 0..header.geometry.pages by pages_per_write {
    var blocks = List<u8>()
    for number in first..min(first + pages_per_write, header.geometry.pages) {
      blocks.extend(Page { number, generation: 0, contents: [], is_in_doubt }.encode(header.store))
    }

    file.write_at(offset_of(first), blocks)
  }

  file.sync()
}

// True if the file is empty, or `create` hasn't finished with it.
pub fn is_unfinished(file: io.File) -> Bool {
  start = read_blocks(file, 0, 2)
  if header.decode(start[block_size..]) is not none { return false }
  if start.starts_with(unfinished_label) { return true }

  // The label itself may have been cut short or torn.
  label = unfinished_label.bytes
  file.size() <= label.size
    and (every at in 0..label.size { start[at] == label[at] or start[at] == 0 })
}

// Reads the header, and changes nothing. Returns none if neither copy can be read.
pub fn Drive.load(take file: io.File, is_read_only: Bool = false) -> Drive? {
  even = read_header(file, 0)
  odd = read_header(file, 1)
  is_odd_later = odd is some(one) and not (even is some(other) and other.saves >= one.saves)
  saved = try if is_odd_later { odd } else { even }

  // Of two good copies that differ, the later is from an unfinished save, and may only be in
  // memory.
  is_odd_less_sure = odd is none or (even is not none and is_odd_later)
  var next_save = saved.saves + 1
  if even != odd and (next_save % 2 == 1) != is_odd_less_sure { next_save += 1 }

  // If the size can't be read, any page may be gone.
  geometry = saved.header.geometry
  size = min(file.size() catch _ { 0 }, full_size(geometry))
  first_cut = min(first_region_past(size, geometry), max(geometry.regions() - saved.cut_regions, 0))
  Drive {
    file,
    is_read_only,
    header: saved.header,
    next_save,
    do_copies_agree: even == odd,
    size,
    cut_off: geometry.regions_from(first_cut),
    saved_cut_regions: saved.cut_regions,
    logbook: saved.logbook,
    saved_logbook: saved.logbook,
  }
}

// Returns the first region that a file of that size is too short for, or else how many there are.
fn first_region_past(size: Int, geometry: Geometry) -> Region {
  whole_pages = max(size - pages_at, 0) / block_size
  if whole_pages < geometry.pages { geometry.region_of(whole_pages) } else { geometry.regions() }
}

fn read_header(file: io.File, which: Int) -> SavedHeader? {
  // The other copy stands in for one in a bad sector.
  block = read_blocks(file, which * block_size, 1) catch _ { return none }
  header.decode(block)
}

// Finishes what the last run was writing. What's read back after a kill or a failed sync may not
// be on the drive yet, and only writing it again makes sure. Call this before any other write.
pub fn Drive.recover(edit self) {
  claim identical(@header, old @header)
  claim every number: PageNumber { @seen.get(number) is none }

  @forget()
  @is_recovered = false
  if not @do_copies_agree { @save(@header) }

  block = read_blocks(@file, spare_at, 1) catch _ { return }
  @finish_spare(block)
  @is_recovered = true
}

// Finishes or undoes the write that the spare block tells of.
fn Drive.finish_spare(edit self, block: [u8]) {
  claim identical(@header, old @header)

  // These may be the only good copies, so they wait for `refill_again`, which sees the other drive.
  if page.decode_list(block, @header.store) is some(numbers) and @is_cut_off(numbers[0]) {
    @unsure = numbers
    return @file.sync()
  }

  :good(spare, _) = page.decode(block, @header.store) else return
  if not @is_marked(spare.number) { return }

  in_place = @read(spare.number)
  if page.holds_rewrite(block) {
    @unsure = @rest_of_refill(spare.number)

    // A match doesn't show that this spare was synced, as it does for an edit.
    if in_place is not :damaged(_) { return @file.sync() }
  }

  if in_place is :unreadable { @file.sync() }  // It may be good, and the spare only in memory.
  if in_place is :good(found, _) and found != spare {
    // The write never got as far as the page's place, so nobody was told that it's saved.
    @blank_spare()
  } else {
    if in_place is not :good(_, _) { @mending = spare.number }
    @grow_back()
    @write_in_place(spare)
  }

  @file.sync()
  @mending = none
  if in_place is not :good(_, _) {
    @count_mended(1)

    // If the spare's own sync failed, a power cut could bring back an earlier version there. It's
    // safe to write now that it isn't the only good copy.
    @write_at(spare_at, block)
    @file.sync()
  }

  @save_logbook()
}

// Returns the pages that a refill may have listed, from that one on.
fn Drive.rest_of_refill(self, first: PageNumber) -> List<PageNumber> {
  (_, end) = @header.geometry.span(@header.geometry.region_of(first))
  if @is_cut_off(first) {
    List.filled_by(min(end - first, max_listed), at => first + at)
  } else {
    []
  }
}

// Writes again the pages of a refill that wasn't seen to be synced. Call this before any other page
// is written, since that takes their list's place in the spare. `is_leading` says that `other` is
// catching up, so that a later run wouldn't trust it in a marked region.
pub fn Drive.refill_again(edit self, other: Drive, is_leading: Bool) {
  claim identical(@header, old @header)

  first = @unsure.first() else return
  if not @is_cut_off(first) { return }

  is_other_trusted = not (is_leading and @is_marked(first))
  var shared = List<Page>(), only_copies = List<Page>(), expendable = List<PageNumber>()
  for number in copy @unsure {
    match @read(number) {
      :good(page, _) if is_other_trusted and other.has_durably(page) => {
        shared.push(page)
        expendable.push(number)
      }
      :good(page, _) => only_copies.push(page)
      :damaged(_) => {
        expendable.push(number)
        @unsure.retain(listed => listed != number)  // It's refilled like any other.
      }
      :unreadable => {}
    }
  }

  if not shared.is_empty() {
    @cut_back(expendable)
    @grow_back()
    for page in shared { @write_in_place(page) }
    @file.sync()
    @note_refilled(shared)
  }

  // The spare protects a page only in a marked region. Mending the other's copy will mark it.
  if not only_copies.is_empty() and @is_marked(first) {
    @grow_back()
    for page in only_copies { @write_with_spare(page, is_rewrite: true) }
    @note_refilled(only_copies)
  }
}

fn Drive.has_durably(self, page: Page) -> Bool {
  @is_sure_of(page.number) and @read(page.number).page() == page
}

// New space whose sync failed can stay lost, even if it's written again, until it's cut off.
fn Drive.cut_back(edit self, expendable: [PageNumber]) {
  claim identical(@header, old @header)

  @check_not_cut()
  @save(@header)  // A drive that takes no writes keeps what it has.
  end = min(@end_without(expendable), @size)
  @resize(end)
  @size = end
}

// Takes pages that are now durable off the spare's list.
fn Drive.note_refilled(edit self, pages: [Page]) {
  claim identical(@header, old @header)

  @count_mended(pages.size)
  @unsure.retain(number => pages.all(page => page.number != number))
  if @unsure.is_empty() { @blank_spare() } else { @list_in_spare(@unsure) }
  @file.sync()
  @save_logbook()
}

// Returns where the file could be cut, and lose nothing but zeros and some of those pages.
fn Drive.end_without(self, numbers: [PageNumber]) -> Int {
  for number in reverse numbers[0]..@header.geometry.pages {
    if not numbers.has(number) and not @is_blank(number) { return offset_of(number) + block_size }
  }

  offset_of(numbers[0])
}

fn Drive.is_blank(self, number: PageNumber) -> Bool {
  block = read_blocks(@file, offset_of(number), 1) catch _ { return false }
  block == [u8(0); block_size]
}

// False if the page or the header may only be in memory, until `recover` has written it again.
pub fn Drive.is_sure_of(self, number: PageNumber) -> Bool {
  if @is_recovered { return not @unsure.has(number) }

  block = read_blocks(@file, spare_at, 1) catch _ { return false }
  is_refilled = page.decode_list(block, @header.store) is some(numbers) and numbers.has(number)
  is_last_written =
    @is_marked(number) and page.decode(block, @header.store).page()?.number == number
  @do_copies_agree and not is_refilled and not is_last_written
}

// True if `recover` would leave the file's size, and every other page, as they are.
pub fn Drive.recovers_only(self, number: PageNumber) -> Bool {
  @is_full_size() and @read_spare().page()?.number == number
}

// For proofs only. A store that can't write calls this in place of `recover`.
pub fn Drive.forget(edit self) { @seen = proof_only(SpecMap<PageNumber, Page>()) }

// Reads the page that `recover` would leave, for when nothing can be written.
pub fn Drive.read_as_recovered(self, number: PageNumber) -> Reading {
  @as_recovered(number, @read(number))
}

pub fn Drive.as_recovered(self, number: PageNumber, in_place: Reading) -> Reading {
  if in_place is :good(_, _) or not @is_marked(number) { return in_place }

  spare = @read_spare()
  if spare.page()?.number == number { spare } else { in_place }
}

pub fn Drive.note_read_only(edit self) { @is_read_only = true }

pub fn is_read_only_error(error: io.Error) -> Bool { error.reason is :read_only | :denied }

// Notices if the file has been cut since it was opened. A write may have landed past the cut, so
// the size doesn't tell where that was.
pub fn Drive.note_cut(edit self) {
  claim identical(@header, old @header)

  size = @file.size()
  if size >= @size { return }

  (@size, @cut_off) = (size, @header.geometry.all_regions())
  if not @is_read_only { @save(@header) }
}

fn Drive.check_not_cut(self) {
  if @file.size() < @size { fail @file.error(:changed) }
}

fn Drive.is_full_size(self) -> Bool { @size == full_size(@header.geometry) }

pub fn Drive.grow_back(edit self) {
  claim identical(@header, old @header)
  claim before io.File.resize(_, size) {
    Drive.save returned _ and size == (3 + (old @header).geometry.pages) * 4096
  }

  if @is_full_size() { return }

  @save(@header)
  @check_not_cut()
  @file.resize(full_size(@header.geometry))
  @size = full_size(@header.geometry)
}

pub fn Drive.note_mended(edit self, region: Region) { @cut_off.swap_remove(region) }

// Until this is called, the next run looks again at the regions that have been mended.
pub fn Drive.save_mended(edit self) {
  claim identical(@header, old @header)

  if @cut_regions() < @saved_cut_regions { @save(@header) }
}

// Marking a region can refill it, so a page that was just read as bad may be back and counted.
pub fn Drive.has_refilled(self, number: PageNumber) -> Bool {
  @is_cut_off(number) and @read(number) is :good(_, _)
}

pub fn Drive.count_mended(edit self, pages: Size) { @logbook.mended += u64(pages) }

pub fn Drive.set_logbook(edit self, take logbook: Logbook) { @logbook = logbook }

// True if `health` will look at the page, whether or not the header is saved again.
pub fn Drive.is_listed(self, number: PageNumber) -> Bool {
  @logbook.in_doubt.has(number) and @saved_logbook.in_doubt.has(number)
}

// Call this before the page is put in doubt.
pub fn Drive.list_in_doubt(edit self, number: PageNumber) {
  claim identical(@header, old @header)
  claim if succeeds { @is_listed(number) }

  // Pages are often lost together, so one save does for the rest of the region.
  if not @saved_logbook.in_doubt.has(number) {
    (_, end) = @header.geometry.span(@header.geometry.region_of(number))
    listed = copy @logbook.in_doubt
    @logbook.in_doubt.add(number, max(end, number + 1))
    @save(@header)
    @logbook.in_doubt = listed
  }

  @logbook.in_doubt.add(number, number + 1)
}

// Lists just `in_doubt` among the pages from `first` to `end`, which have been read or written.
pub fn Drive.relist(edit self, first: Int, end: Int, in_doubt: Ranges) {
  @logbook.in_doubt.remove(first, end)
  @logbook.in_doubt = @logbook.in_doubt.union(in_doubt)
}

// Call this when either drive's copy is found damaged or unreadable.
pub fn Drive.list_unmended(edit self, number: PageNumber) {
  @logbook.unmended.add(number, number + 1)
}

// Call this when a read error leaves no good copy.
pub fn Drive.list_unreadable(edit self, number: PageNumber) {
  @logbook.in_doubt.add(number, number + 1)
}

pub fn Drive.note_good(edit self, first: Int, end: Int) { @logbook.note_good(first, end) }

// The other drive has failed, so this one has to remember the damage that's been found.
pub fn Drive.outlive(edit self, failed_mend: PageNumber?) {
  if failed_mend is some(number) {
    @list_unmended(number)
    @logbook.failed_mend = number
  }

  if not @logbook.unmended.is_empty() { @save_damage() }
}

// A drive that fails to record damage stays in use, so that its good pages can still be read.
pub fn Drive.save_damage(edit self) {
  claim identical(@header, old @header) and identical(@logbook, old @logbook)
  claim @is_read_only or @saved_logbook == @logbook

  @save_logbook() catch _ { @is_read_only = true }
}

pub fn Drive.save_logbook(edit self) {
  claim identical(@header, old @header)

  if @logbook != @saved_logbook and not @is_read_only { @save(@header) }
}

// Counts from the first region that's still cut off to the file's end.
fn Drive.cut_regions(self) -> u16 {
  first = @cut_off.keys().min() else return 0
  u16(@header.geometry.regions() - first)
}

pub fn Drive.name(self) -> Str { @file.name }

// Fails if the file has been moved or cut short.
pub fn Drive.check_is_at(self, path: Path) {
  named = io.stat(path) else fail @file.error(:missing)
  if not named.is_same_file(@file.stat()) or named.size < @size { fail @file.error(:changed) }
}

pub fn Drive.is_marked(self, number: PageNumber) -> Bool {
  @header.marks.has(@header.geometry.region_of(number))
}

pub fn Drive.is_cut_off(self, number: PageNumber) -> Bool {
  @cut_off.has(@header.geometry.region_of(number))
}

pub fn Drive.save(edit self, header: Header) {
  claim if succeeds { identical(@header, header) } else { identical(@header, old @header) }
  claim if succeeds { io.File.sync.calls.size == 2 and io.File.sync never failed }

  // Both copies are written, and each is synced before the other is touched.
  spec saved = SavedHeader {
    header,
    saves: (old @next_save),
    cut_regions: (old self).cut_regions(),
    logbook: (old @logbook),
  }

  claim before io.File.write_at(_, at, _) { (at == 0 or at == block_size) and is_all_synced() }
  claim if succeeds {
    @was_sent(0, saved.encode()) and @was_sent(block_size, saved.encode()) and is_all_synced()
  }

  cut_regions = @cut_regions()
  block = SavedHeader { header, saves: @next_save, cut_regions, logbook: @logbook }.encode()
  first = Int(@next_save % 2)
  for which in [first, 1 - first] {
    @write_at(which * block_size, block)
    @file.sync()
  }

  @next_save += 1
  (@header, @do_copies_agree, @saved_cut_regions) = (header, true, cut_regions)
  @saved_logbook = @logbook
}

pub fn Drive.read(self, number: PageNumber) -> Reading {
  claim if result is :good(page, _) { page.number == number }

  block = read_blocks(@file, offset_of(number), 1) catch _ { return :unreadable }
  page.decode_at(number, block, @header.store)
}

// This is `read`, for a caller whose proofs have to know what was there.
pub fn Drive.inspect(edit self, number: PageNumber) -> Reading {
  claim identical(@header, old @header)
  claim last Drive.read(_, number) returned reading and reading == result
  claim @seen.get(number) == result.page()
  claim every other: PageNumber {
    other == number or @seen.get(other) == (old @seen).get(other)
  }

  reading = @read(number)
  @seen = proof_only(
    if reading is :good(page, _) { @seen.with_entry(number, page) } else { @seen.without(number) }
  )
  reading
}

// When this returns, the page is durable. If it's interrupted, `recover` leaves the old page or
// the new one.
pub fn Drive.write(edit self, page: Page) {
  require @is_marked(page.number)
  require not page.is_in_doubt or @is_listed(page.number)

  claim identical(@header, old @header)
  claim identical(
    @seen,
    if succeeds { (old @seen).with_entry(page.number, page) } else { old @seen },
  )

  spec block = page.encode((old @header).store)
  claim if succeeds { @was_sent(offset_of(page.number), block) and is_all_synced() }

  // The page's own block isn't touched until the spare has been synced, and no other page's is.
  claim before io.File.write_at(_, at, _) {
    at == spare_at
      or (at < spare_at and not (old self).is_full_size())
      or (at == offset_of(page.number) and (old self).was_sent(spare_at, block) and is_all_synced())
  }

  if @logbook.unmended.has(page.number) { @mending = page.number }
  @grow_back()
  @write_with_spare(page)
  @mending = none
  @seen = proof_only(@seen.with_entry(page.number, page))
}

fn Drive.write_with_spare(self, page: Page, is_rewrite: Bool = false) {
  proved require @is_full_size()

  @write_at(spare_at, page.encode(@header.store, is_rewrite))
  @file.sync()
  @write_in_place(page)
  @file.sync()
}

// Writes many pages with one sync, and without the spare. A power cut may tear them, so this is
// only for pages that the other drive has, and that this one isn't trusted for.
pub fn Drive.catch_up(edit self, pages: [Page]) {
  require @header.standing is :behind
  proved require every at, page in pages { page.number == pages[0].number + at }

  claim identical(@header, old @header)
  claim if succeeds {
    every page in pages { @seen.get(page.number) == page }
  }

  claim every number: PageNumber {
    (succeeds and pages.size > 0 and 0 <= number - pages[0].number < pages.size)
      or @seen.get(number) == (old @seen).get(number)
  }

  claim if succeeds {
    is_all_synced() and every page in pages {
      @was_sent(offset_of(page.number), page.encode(@header.store))
    }
  }

  // The spare is blanked, or `recover` could bring back an earlier version of one of these pages.
  claim if succeeds {
    any io.File.write_at(_, at, block) returned _ {
      at == spare_at and block.size == block_size and every byte in block { byte == 0 }
    }
  }

  @grow_back()
  @blank_spare()
  for page in pages { @write_in_place(page) }
  @file.sync()
  @seen = proof_only(with_pages(@seen, pages))
}

// Copies the pages that the region has lost from a drive whose copies are current. It needs no mark
// and no spare copies, since a power cut can only tear a block that was damaged already. Returns
// how many there were.
pub fn Drive.refill(edit self, region: Region, source: Drive) -> Int {
  require @cut_off.has(region)

  claim identical(@header, old @header)
  claim if succeeds { are_pages_synced() }

  // A copy that's good, or may be, is left alone.
  claim before Drive.write_in_place(_, page) {
    (any Drive.read(from, asked) returned :damaged(_) {
      identical(from.file, (old self).file) and asked == page.number
    })
      and (any Drive.read(from, _) returned :good(found, _) {
        identical(from, source) and found == page
      })
  }

  @grow_back()
  (first, end) = @header.geometry.span(region)
  var copied = 0
  for from in first..end by max_listed {
    var pages = List<Page>()
    for number in from..min(from + max_listed, end) {
      if @read(number) is :damaged(_) and source.read(number) is :good(page, _) { pages.push(page) }
    }

    if not pages.is_empty() { @fill_gap(pages) }
    @count_mended(pages.size)
    copied += pages.size
  }

  if copied == 0 { @file.sync() }  // It may have grown back.
  copied
}

fn Drive.fill_gap(self, pages: [Page]) {
  proved require @is_full_size()

  // The list is durable before the pages are written, and stays until they're durable too.
  spec list = page.encode_list(pages.map(page => page.number), @header.store)
  claim before Drive.write_in_place(_, _) { @was_sent(spare_at, list) and io.File.sync returned _ }
  claim before Drive.blank_spare(_) { is_all_synced() }
  claim if succeeds { are_pages_synced() }

  @list_in_spare(pages.map(page => page.number))
  @file.sync()
  for page in pages { @write_in_place(page) }
  @file.sync()
  @blank_spare()
}

spec fn with_pages(seen: SpecMap<PageNumber, Page>, pages: [Page]) -> SpecMap<PageNumber, Page> {
  claim if every at, page in pages { page.number == pages[0].number + at } {
    every number: PageNumber {
      result.get(number)
        == if pages.size > 0 and 0 <= number - pages[0].number < pages.size {
          some(pages[number - pages[0].number])
        } else {
          seen.get(number)
        }
    }
  }

  last = pages.last() else return seen
  with_pages(seen, pages[..pages.size - 1]).with_entry(last.number, last)
}

spec fn Drive.was_sent(self, place: Int, block: [u8]) -> Bool {
  any io.File.write_at(file, at, sent) returned _ {
    identical(file, @file) and at == place and sent == block
  }
}

spec fn is_all_synced() -> Bool {
  after io.File.write_at(file, _, _) returned _ {
    any io.File.sync(synced) returned _ { identical(synced, file) }
  }
}

spec fn are_pages_synced() -> Bool {
  after io.File.write_at(file, at, _) returned _ {
    at == spare_at or any io.File.sync(synced) returned _ { identical(synced, file) }
  }
}

fn Drive.write_in_place(self, page: Page) {
  require @is_marked(page.number) or @is_cut_off(page.number)
  proved require @is_full_size()

  @check_not_cut()
  @write_at(offset_of(page.number), page.encode(@header.store))
}

fn Drive.write_at(self, at: Int, block: [u8]) {
  if @is_read_only { fail @file.error(:read_only) }
  @file.write_at(at, block)
}

fn Drive.resize(self, size: Int) {
  if @is_read_only { fail @file.error(:read_only) }
  @file.resize(size)
}

fn Drive.read_spare(self) -> Reading {
  block = read_blocks(@file, spare_at, 1) catch _ { return :unreadable }
  page.decode(block, @header.store)
}

fn Drive.list_in_spare(self, numbers: [PageNumber]) {
  @write_at(spare_at, page.encode_list(numbers, @header.store))
}

fn Drive.blank_spare(self) { @write_at(spare_at, [u8(0); block_size]) }

fn offset_of(number: PageNumber) -> Int {
  // No page overlaps the headers, the spare or another page.
  claim result == (3 + number) * 4096

  pages_at + number * block_size
}

fn full_size(geometry: Geometry) -> Int { pages_at + geometry.pages * block_size }

// What's past the end of a file that has been cut short reads as zeros, so a page that lost only
// its padding is still good.
fn read_blocks(file: io.File, at: Int, count: Size) -> List<u8> {
  var blocks = List.filled(count * block_size, u8(0))
  _ = file.read_at(at, edit blocks)
  blocks
}
