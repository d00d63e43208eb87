test "a header reads back as it was written" (
  store: StoreId,
  pages: PageCount,
  lineage: Lineage,
  standing: Standing,
  marked: List<u16>,
  saves: u64,
  cut_regions: u16,
  mended: u64,
) {
  geometry = Geometry.usual(pages)
  marks = Set.of(marked.map(region => Int(region) % geometry.regions()))
  saved = SavedHeader {
    header: Header { store, geometry, lineage, standing, marks },
    saves,
    cut_regions,
    logbook: Logbook { mended },
  }

  expect decode(saved.encode()) == saved
}

test "the largest bitmap and the longest history fit together" {
  geometry = Geometry.usual(1 << 32)
  earlier = List.filled_by(max_earlier, at => u64(at))
  lineage = Lineage { generation: 300, tag: 9, earlier, proposed: 0 }
  header = Header { store: 1, geometry, lineage, marks: geometry.all_regions() }
  expect header.marks.size == 8192
  expect decode(SavedHeader { header, saves: 1 }.encode())?.header == header
}

test "a change to any byte of a header is noticed" {
  header = Header { store: 1, geometry: Geometry.usual(100), lineage: Lineage.first(5) }
  var block = SavedHeader { header, saves: 1 }.encode()
  for at in 0..block_size {
    block[at] ^= 1
    expect decode(block) is none
    block[at] ^= 1
  }
}
