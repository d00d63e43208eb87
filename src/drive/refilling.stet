// Mends a file that was cut short. The code below is in the order of these steps.
//
// 1. The cut is noticed, by `load` or `note_cut`, and its regions go in `cut_off`.
// 2. `grow_back` gives the file its size again. That hides the gap, and so would a write past the
//    end. So the header records the cut first, and pages are only written to a file of full size.
// 3. `refill` copies a region's lost pages from the other drive. They can read as good after a
//    failed sync, so the spare block lists them until they're known to be durable.
// 4. If that's interrupted, the next `recover` finds the list, and puts it in `unsure`.
//    `refill_again` then writes those pages once more.
// 5. Once a resync has done the region, `note_mended` takes it out of `cut_off`, and `save_mended`
//    out of the header.
part of drive

// Returns the first region that a file of that size is too short for, or else how many there are.
fn first_region_past(size: Int, geometry: Geometry) -> Region {
  whole_pages = max(size - pages_at, 0) / block_size
  if whole_pages < geometry.pages { geometry.region_of(whole_pages) } else { geometry.regions() }
}

// Notices if the file has been cut since it was opened. A write may have landed past the cut, so
// the size doesn't tell where that was.
pub fn Drive.note_cut(edit self) {
  claim identical(@header, old @header)

  size = @file.size()
  if size >= @size { return }

  (@size, @cut_off) = (size, @header.geometry.all_regions())
  if not @is_read_only { @save(@header) }
}

fn Drive.check_not_cut(self) {
  if @file.size() < @size { fail @file.error(:changed) }
}

pub fn Drive.grow_back(edit self) {
  claim identical(@header, old @header)
  claim before io.File.resize(_, size) {
    Drive.save returned _ and size == (3 + (old @header).geometry.pages) * 4096
  }

  if @is_full_size() { return }

  @save(@header)
  @check_not_cut()
  @file.resize(full_size(@header.geometry))
  @size = full_size(@header.geometry)
}

fn Drive.is_full_size(self) -> Bool { @size == full_size(@header.geometry) }

// Copies the pages that the region has lost from a drive whose copies are current. It needs no mark
// and no spare copies, since a power cut can only tear a block that was damaged already. Returns
// how many there were.
pub fn Drive.refill(edit self, region: Region, source: Drive) -> Int {
  require @cut_off.has(region)

  claim identical(@header, old @header)
  claim if succeeds { are_pages_synced() }

  // A copy that's good, or may be, is left alone.
  claim before Drive.write_in_place(_, page) {
    (any Drive.read(from, asked) returned :damaged(_) {
      identical(from.file, (old self).file) and asked == page.number
    })
      and (any Drive.read(from, _) returned :good(found, _) {
        identical(from, source) and found == page
      })
  }

  @grow_back()
  (first, end) = @header.geometry.span(region)
  var copied = 0
  for from in first..end by max_listed {
    var pages = List<Page>()
    for number in from..min(from + max_listed, end) {
      if @read(number) is :damaged(_) and source.read(number) is :good(page, _) { pages.push(page) }
    }

    if not pages.is_empty() { @fill_gap(pages) }
    @logbook.count_mended(pages.size)
    copied += pages.size
  }

  if copied == 0 { @file.sync() }  // It may have grown back.
  copied
}

fn Drive.fill_gap(self, pages: [Page]) {
  proved require @is_full_size()

  // The list is durable before the pages are written, and stays until they're durable too.
  spec list = page.encode_list(pages.map(page => page.number), @header.store)
  claim before Drive.write_in_place(_, _) { @was_sent(spare_at, list) and io.File.sync returned _ }
  claim before Drive.blank_spare(_) { is_all_synced() }
  claim if succeeds { are_pages_synced() }

  @list_in_spare(pages.map(page => page.number))
  @file.sync()
  for page in pages { @write_in_place(page) }
  @file.sync()
  @blank_spare()
}

fn Drive.list_in_spare(self, numbers: [PageNumber]) {
  @write_at(spare_at, page.encode_list(numbers, @header.store))
}

// Marking a region can refill it, so a page that was just read as bad may be back and counted.
pub fn Drive.has_refilled(self, number: PageNumber) -> Bool {
  @is_cut_off(number) and @read(number) is :good(_, _)
}

// The listed pages may be the only good copies, so they wait for `refill_again`, which sees the
// other drive.
fn Drive.resume_refill(edit self, listed: [PageNumber]) {
  if not @is_cut_off(listed[0]) { return }

  @unsure = listed
  @file.sync()
}

// `refill_again` was interrupted with this page in the spare, in place of its list.
fn Drive.resume_rewrite(edit self, spare: Page, block: [u8]) {
  @unsure = @rest_of_refill(spare.number)

  // A page that matches doesn't show that this spare was synced, as it does for an edit. So only a
  // damaged one is written over.
  if @read(spare.number) is :damaged(_) { @mend_from_spare(spare, block) } else { @file.sync() }
}

// Returns the pages that a refill may have listed, from that one on.
fn Drive.rest_of_refill(self, first: PageNumber) -> List<PageNumber> {
  (_, end) = @header.geometry.span(@header.geometry.region_of(first))
  if @is_cut_off(first) {
    List.filled_by(min(end - first, max_listed), at => first + at)
  } else {
    []
  }
}

// Writes again the pages of a refill that wasn't seen to be synced. Call this before any other page
// is written, since that takes their list's place in the spare. `is_leading` says that `other` is
// catching up, so that a later run wouldn't trust it in a marked region.
pub fn Drive.refill_again(edit self, other: Drive, is_leading: Bool) {
  claim identical(@header, old @header)

  first = @unsure.first() else return
  if not @is_cut_off(first) { return }

  is_other_trusted = not (is_leading and @is_marked(first))
  var shared = List<Page>(), only_copies = List<Page>(), expendable = List<PageNumber>()
  for number in copy @unsure {
    match @read(number) {
      :good(page, _) if is_other_trusted and other.has_durably(page) => {
        shared.push(page)
        expendable.push(number)
      }
      :good(page, _) => only_copies.push(page)
      :damaged(_) => {
        expendable.push(number)
        @unsure.retain(listed => listed != number)  // It's refilled like any other.
      }
      :unreadable => {}
    }
  }

  if not shared.is_empty() {
    @cut_back(expendable)
    @grow_back()
    for page in shared { @write_in_place(page) }
    @file.sync()
    @note_refilled(shared)
  }

  // The spare protects a page only in a marked region. Mending the other's copy will mark it.
  if not only_copies.is_empty() and @is_marked(first) {
    @grow_back()
    for page in only_copies { @write_with_spare(page, is_rewrite: true) }
    @note_refilled(only_copies)
  }
}

fn Drive.has_durably(self, page: Page) -> Bool {
  @is_sure_of(page.number) and @read(page.number).page() == page
}

// New space whose sync failed can stay lost, even if it's written again, until it's cut off.
fn Drive.cut_back(edit self, expendable: [PageNumber]) {
  claim identical(@header, old @header)

  @check_not_cut()
  @save(@header)  // A drive that takes no writes keeps what it has.
  end = min(@end_without(expendable), @size)
  @resize(end)
  @size = end
}

// Returns where the file could be cut, and lose nothing but zeros and some of those pages.
fn Drive.end_without(self, numbers: [PageNumber]) -> Int {
  for number in reverse numbers[0]..@header.geometry.pages {
    if not numbers.has(number) and not @is_blank(number) { return offset_of(number) + block_size }
  }

  offset_of(numbers[0])
}

fn Drive.is_blank(self, number: PageNumber) -> Bool {
  block = read_blocks(@file, offset_of(number), 1) catch _ { return false }
  block == [u8(0); block_size]
}

// Takes pages that are now durable off the spare's list.
fn Drive.note_refilled(edit self, pages: [Page]) {
  claim identical(@header, old @header)

  @logbook.count_mended(pages.size)
  @unsure.retain(number => pages.all(page => page.number != number))
  if @unsure.is_empty() { @blank_spare() } else { @list_in_spare(@unsure) }
  @file.sync()
  @save_logbook()
}

pub fn Drive.note_mended(edit self, region: Region) { @cut_off.swap_remove(region) }

// Until this is called, the next run looks again at the regions that have been mended.
pub fn Drive.save_mended(edit self) {
  claim identical(@header, old @header)

  if @cut_regions() < @saved_cut_regions { @save(@header) }
}

// Counts from the first region that's still cut off to the file's end.
fn Drive.cut_regions(self) -> u16 {
  first = @cut_off.keys().min() else return 0
  u16(@header.geometry.regions() - first)
}
