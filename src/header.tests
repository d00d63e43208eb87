fn some_of(numbers: [u32], pages: PageCount) -> Ranges {
  var ranges = Ranges()
  for number in numbers { ranges.add(number % pages, number % pages + 1) }
  ranges.widened(max_spans)
}

test "a header reads back as it was written" (
  store: StoreId,
  pages: PageCount,
  lineage: Lineage,
  standing: Standing,
  marked: List<u16>,
  saves: u64,
  cut_regions: u16,
  mended: u64,
  in_doubt: List<u32>,
  pairing: u64,
  last_check: Moment?,
  began: Moment,
  unchecked: List<u32>,
) {
  geometry = Geometry.usual(pages)
  marks = Set.of(marked.map(region => Int(region) % geometry.regions()))
  left = some_of(unchecked, pages)
  under_way: Check? = if left.is_empty() { none } else { Check { began, left } }
  saved = SavedHeader {
    header: Header { store, geometry, lineage, standing, marks },
    saves,
    cut_regions,
    logbook: Logbook { mended, in_doubt: some_of(in_doubt, pages), pairing, last_check, under_way },
  }

  expect decode(saved.encode()) == saved
}

test "the largest bitmap and the longest history fit together" {
  geometry = Geometry.usual(1 << 32)
  earlier = List.filled_by(max_earlier, at => u64(at))
  lineage = Lineage { generation: 300, tag: 9, earlier, proposed: 0 }
  header = Header { store: 1, geometry, lineage, marks: geometry.all_regions() }
  expect header.marks.size == 8192
  expect decode(SavedHeader { header, saves: 1 }.encode())?.header == header
}

test "regions that are caught up take the place of the older half of the history" {
  geometry = Geometry.usual(1 << 32)
  lineage = Lineage { generation: 300, tag: 9, earlier: List.filled(max_earlier, u64.max_value()) }
  (marks, caught_up) = (geometry.all_regions(), Set.of([0, 9, 8191]))
  header = Header { store: 1, geometry, lineage, standing: :behind, marks, caught_up }
  expect decode(SavedHeader { header, saves: 1 }.encode())?.header
    == Header { ..header, lineage: Lineage { ..lineage, earlier: lineage.earlier[..128] } }
}

test "pages that don't fit in the logbook are saved with the pages between them" {
  header = Header { store: 1, geometry: Geometry.usual(1 << 32), lineage: Lineage.first(5) }
  var in_doubt = Ranges.of((1 << 32) - 1, 1 << 32)
  for at in 0..200 { in_doubt.add(at * at * 2, at * at * 2 + 1) }
  saved = SavedHeader {
    header,
    saves: 1,
    logbook: Logbook { in_doubt, under_way: Check { began: Moment.epoch(), left: in_doubt } },
  }

  expect decode(saved.encode()) is some(found)
    and found.header == header
    and found.logbook.in_doubt.union(in_doubt) == found.logbook.in_doubt
    and found.logbook.under_way?.left == found.logbook.in_doubt
}

test "unmended pages share a check's room, and neither list loses a page" (
  unmended: List<u32>,
  unchecked: List<u32>,
  failed_mend: u32,
) {
  header = Header { store: 1, geometry: Geometry.usual(1 << 32), lineage: Lineage.first(5) }
  many = List.filled_by(each(1, max_spans), at => u32(2 * at))
  (bad, left) = (some_of(unmended + many, 1 << 32), some_of(unchecked + many, 1 << 32))
  under_way = Check { began: Moment.epoch(), left }
  saved = SavedHeader {
    header,
    saves: 1,
    logbook: Logbook { unmended: bad, failed_mend, under_way },
  }

  fitted = Logbook {
    unmended: bad.widened(27),
    failed_mend,
    under_way: Check { ..under_way, left: left.widened(27) },
  }

  expect decode(saved.encode()) == SavedHeader { ..saved, logbook: fitted }
}

test "in a header from before there were logbooks, any page may be in doubt" {
  header = Header { store: 1, geometry: Geometry.usual(100), lineage: Lineage.first(5) }
  var block = SavedHeader { header, saves: 1 }.encode()
  block[78..bitmap_at].fill(0)
  block.store_le64(0, xxh.xxh64(block[8..]))
  expect decode(block)?.logbook == Logbook { in_doubt: Ranges.of(0, 100) }
}

test "a change to any byte of a header is noticed" {
  header = Header { store: 1, geometry: Geometry.usual(100), lineage: Lineage.first(5) }
  var block = SavedHeader { header, saves: 1 }.encode()
  for at in 0..block_size {
    block[at] ^= 1
    expect decode(block) is none
    block[at] ^= 1
  }
}
