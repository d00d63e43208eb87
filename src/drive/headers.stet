// Reads and saves the two copies of the header, which has the logbook in it.
part of drive

// Reads the header, and changes nothing. Returns none if neither copy can be read.
pub fn Drive.load(take file: io.File, is_read_only: Bool = false) -> Drive? {
  even = read_header(file, 0)
  odd = read_header(file, 1)
  is_odd_later = odd is some(one) and not (even is some(other) and other.saves >= one.saves)
  saved = try if is_odd_later { odd } else { even }

  // Of two good copies that differ, the later is from an unfinished save, and may only be in
  // memory.
  is_odd_less_sure = odd is none or (even is not none and is_odd_later)
  var next_save = saved.saves + 1
  if even != odd and (next_save % 2 == 1) != is_odd_less_sure { next_save += 1 }

  // If the size can't be read, any page may be gone.
  geometry = saved.header.geometry
  size = min(file.size() catch _ { 0 }, full_size(geometry))
  first_cut = min(first_region_past(size, geometry), max(geometry.regions() - saved.cut_regions, 0))
  Drive {
    file,
    is_read_only,
    header: saved.header,
    next_save,
    do_copies_agree: even == odd,
    size,
    cut_off: geometry.regions_from(first_cut),
    saved_cut_regions: saved.cut_regions,
    logbook: saved.logbook,
    saved_logbook: saved.logbook,
  }
}

fn read_header(file: io.File, which: Int) -> SavedHeader? {
  // The other copy stands in for one in a bad sector.
  block = read_blocks(file, which * block_size, 1) catch _ { return none }
  header.decode(block)
}

pub fn Drive.save(edit self, header: Header) {
  claim if succeeds { identical(@header, header) } else { identical(@header, old @header) }
  claim if succeeds { io.File.sync.calls.size == 2 and io.File.sync never failed }

  // Both copies are written, and each is synced before the other is touched.
  spec saved = SavedHeader {
    header,
    saves: (old @next_save),
    cut_regions: (old self).cut_regions(),
    logbook: (old @logbook),
  }

  claim before io.File.write_at(_, at, _) { (at == 0 or at == block_size) and is_all_synced() }
  claim if succeeds {
    @was_sent(0, saved.encode()) and @was_sent(block_size, saved.encode()) and is_all_synced()
  }

  cut_regions = @cut_regions()
  block = SavedHeader { header, saves: @next_save, cut_regions, logbook: @logbook }.encode()
  first = Int(@next_save % 2)
  for which in [first, 1 - first] {
    @write_at(which * block_size, block)
    @file.sync()
  }

  @next_save += 1
  (@header, @do_copies_agree, @saved_cut_regions) = (header, true, cut_regions)
  @saved_logbook = @logbook
}

pub fn Drive.save_logbook(edit self) {
  claim identical(@header, old @header)

  if @logbook != @saved_logbook and not @is_read_only { @save(@header) }
}

// This is `save_logbook`, but a drive that fails here stays in use, as a read-only one.
pub fn Drive.save_damage(edit self) {
  claim identical(@header, old @header) and identical(@logbook, old @logbook)
  claim @is_read_only or @saved_logbook == @logbook

  @save_logbook() catch _ { @stop_writing() }
}

// Lists the page durably. Call this before it's put in doubt.
pub fn Drive.list_in_doubt(edit self, number: PageNumber) {
  claim identical(@header, old @header)
  claim if succeeds { @is_listed(number) }

  // Pages are often lost together, so one save does for the rest of the region.
  if not @saved_logbook.in_doubt.has(number) {
    (_, end) = @header.geometry.span(@header.geometry.region_of(number))
    listed = copy @logbook.in_doubt
    @logbook.in_doubt.add(number, max(end, number + 1))
    @save(@header)
    @logbook.in_doubt = listed
  }

  @logbook.note_in_doubt(number)
}

// True if `health` will look at the page, whether or not the header is saved again.
pub fn Drive.is_listed(self, number: PageNumber) -> Bool {
  @logbook.in_doubt.has(number) and @saved_logbook.in_doubt.has(number)
}
