// What a drive says about itself, and the 4,096-byte block that holds it:
//
//     0     checksum of the rest of the block
//     8     "mirror01"
//     16    the store's id, its pages, and the pages in a region
//     40    a number that rises with each save of the header
//     48    generation, its tag, and the proposed tag
//     72    standing, whether a tag is proposed, and how many earlier tags there are
//     76    how many regions at the file's end were cut off, and aren't mended yet
//     78    1 if there's a logbook, from 80 to 1024. Older headers have zeros there
//     79    1 if some marked regions are caught up
//     80    how many damaged pages have been mended
//     88    the pairing
//     96    whether a check has been finished
//     97    whether there are unmended pages
//     98    whether the other drive failed to mend a page
//     100   which page that was
//     104   when the last finished check began
//     112   when the check that's under way began
//     128   the pages that may be in doubt
//     576   the pages that the check has yet to read, which are none if it isn't under way
//     800   any unmended pages, which take half of that list's room
//     1024  the bitmap of marked regions
//     2048  the earlier tags
//     3072  the bitmap of any regions that are caught up, in place of the older half of those tags
import xxh
import ./geometry { Geometry, Regions, PageCount, Region }
import ./lineage { Lineage, max_earlier }
import ./logbook { Check, Logbook }
import ./page { StoreId, block_size }
import ./ranges { Ranges }

const magic = "mirror01"
const max_spans = 55
const max_shared_spans = 27
const in_doubt_at = 128
const unchecked_at = 576
const unmended_at = 800
const bitmap_at = 1024
const earlier_at = 2048
const caught_up_at = 3072

// How a drive's marked regions compare with the other drive's. The position of a case is saved.
pub type Standing =
  | level   // It has every saved edit that it knows of, and the other drive has them too.
  | ahead   // It was changed while the other was away.
  | behind  // It's catching up, and its marked regions may be stale, unless they're `caught_up`.

pub data Header {
  store: StoreId,
  geometry: Geometry,
  lineage: Lineage,
  standing: Standing = :level,
  marks: Regions = Set(),
  // The marked regions in which a drive that's behind has every saved edit.
  caught_up: Regions = Set(),
}

pub fn Header.is_behind_on(self, region: Region) -> Bool {
  @standing is :behind and @marks.has(region) and not @caught_up.has(region)
}

// The regions that a drive that's behind has yet to catch up on.
pub fn Header.missed(self) -> Regions { @marks.difference(@caught_up) }

// A drive has two copies of its header, and `saves` tells which is the later. `cut_regions` and
// `logbook` are about this file alone, and say nothing of which drive has the later edits.
pub data SavedHeader {
  header: Header,
  saves: u64,
  cut_regions: u16 = 0,
  logbook: Logbook = Logbook {},
}

pub fn SavedHeader.encode(self) -> List<u8> {
  Header { store, geometry, lineage, standing, marks, caught_up } = @header
  var block = List.filled(block_size, u8(0))
  block[8..16].copy_from(magic)
  block.store_le64(16, store)
  block.store_le64(24, u64(geometry.pages))
  block.store_le64(32, u64(geometry.region_pages))
  block.store_le64(40, @saves)
  block.store_le64(48, lineage.generation)
  block.store_le64(56, lineage.tag)
  block[72] = u8(Int(standing))
  if lineage.proposed is some(tag) {
    block.store_le64(64, tag)
    block[73] = 1
  }

  // A drive that's behind never leads, and the next handshake gives it the leader's history again.
  earlier =
    lineage.earlier.first_items(if caught_up.is_empty() { max_earlier } else { max_earlier / 2 })
  block.store_le16(74, u16(earlier.size))
  block.store_le16(76, @cut_regions)
  encode_logbook(@logbook, edit block)
  for at, tag in earlier { block.store_le64(earlier_at + 8 * at, tag) }
  encode_bitmap(marks, geometry, edit block[bitmap_at..])
  if not caught_up.is_empty() {
    block[79] = 1
    encode_bitmap(caught_up, geometry, edit block[caught_up_at..])
  }

  block.store_le64(0, xxh.xxh64(block[8..]))
  block
}

// Returns none if the block is damaged, or isn't a header.
pub fn decode(block: [u8]) -> SavedHeader? {
  require block.size == block_size

  if block[8..16] != magic.bytes or block.load_le64(0) != xxh.xxh64(block[8..]) { return none }

  pages = try PageCount.of(block.load_le64(24))
  geometry = try Geometry.of(pages, try PageCount.of(block.load_le64(32)))
  earlier_count = Int(block.load_le16(74))
  if earlier_count > max_earlier { return none }

  lineage = Lineage {
    generation: block.load_le64(48),
    tag: block.load_le64(56),
    earlier: List.filled_by(earlier_count, at => block.load_le64(earlier_at + 8 * at)),
    proposed: if block[73] != 0 { block.load_le64(64) } else { none },
  }

  marks = decode_bitmap(block[bitmap_at..], geometry)
  caught_up = if block[79] != 0 {
    decode_bitmap(block[caught_up_at..], geometry)
  } else {
    Regions()
  }

  standing = try Standing.all.get(block[72])
  header = Header { store: block.load_le64(16), geometry, lineage, standing, marks, caught_up }
  SavedHeader {
    header,
    saves: block.load_le64(40),
    cut_regions: block.load_le16(76),
    logbook: try decode_logbook(block, pages),
  }
}

fn encode_logbook(logbook: Logbook, edit block: [u8]) {
  block[78] = 1
  block.store_le64(80, logbook.mended)
  block.store_le64(88, logbook.pairing)
  if logbook.last_check is some(began) {
    block[96] = 1
    block.store_le64(104, u64.wrap(began.micros()))
  }

  has_unmended = not logbook.unmended.is_empty()
  if has_unmended {
    block[97] = 1
    encode_ranges(logbook.unmended, max_shared_spans, edit block[unmended_at..])
  }

  if logbook.failed_mend is some(number) {
    block[98] = 1
    block.store_le32(100, u32(number))
  }

  if logbook.under_way is some(check) {
    block.store_le64(112, u64.wrap(check.began.micros()))
    room = if has_unmended { max_shared_spans } else { max_spans }
    encode_ranges(check.left, room, edit block[unchecked_at..])
  }

  encode_ranges(logbook.in_doubt, max_spans, edit block[in_doubt_at..])
}

fn decode_logbook(block: [u8], pages: PageCount) -> Logbook? {
  // The program that wrote it may have put any page in doubt.
  if block[78] == 0 { return Logbook { in_doubt: Ranges.of(0, pages) } }

  left = try decode_ranges(block[unchecked_at..], pages)
  Logbook {
    mended: block.load_le64(80),
    in_doubt: try decode_ranges(block[in_doubt_at..], pages),
    unmended: if block[97] != 0 {
      try decode_ranges(block[unmended_at..], pages)
    } else {
      Ranges()
    },
    failed_mend: if block[98] != 0 { block.load_le32(100) } else { none },
    pairing: block.load_le64(88),
    last_check: if block[96] != 0 { decode_time(block, 104) } else { none },
    under_way: if left.is_empty() {
      none
    } else {
      Check { began: try decode_time(block, 112), left }
    },
  }
}

fn decode_time(block: [u8], at: Size) -> Moment? {
  Moment.checked_from_micros(Int.wrap(block.load_le64(at)))
}

// Writes how many spans there are, and then the first and the last page of each.
fn encode_ranges(ranges: Ranges, room: Size, edit place: [u8]) {
  fitted = ranges.widened(room)
  place[0] = u8(fitted.spans.size)
  for at, span in fitted.spans {
    place.store_le32(8 + 8 * at, u32(span.first))
    place.store_le32(12 + 8 * at, u32(span.end - 1))
  }
}

fn decode_ranges(place: [u8], pages: PageCount) -> Ranges? {
  if place[0] > max_spans { return none }

  var ranges = Ranges()
  for at in 0..Int(place[0]) {
    (first, last) = (Int(place.load_le32(8 + 8 * at)), Int(place.load_le32(12 + 8 * at)))
    if not first <= last < pages { return none }
    ranges.add(first, last + 1)
  }

  ranges
}

fn encode_bitmap(regions: Regions, geometry: Geometry, edit place: [u8]) {
  for region in 0..geometry.regions() {
    if regions.has(region) { place[region / 8] |= bit_of(region) }
  }
}

fn decode_bitmap(place: [u8], geometry: Geometry) -> Regions {
  var regions = Regions()
  for region in 0..geometry.regions() {
    if (place[region / 8] & bit_of(region)) != 0 { regions.add(region) }
  }

  regions
}

fn bit_of(region: Size) -> u8 { u8(1) << (region % 8) }
