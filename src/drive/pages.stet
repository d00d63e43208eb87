// Reads and writes pages.
part of drive

pub fn Drive.read(self, number: PageNumber) -> Reading {
  claim if result is :good(page, _) { page.number == number }

  block = read_blocks(@file, offset_of(number), 1) catch _ { return :unreadable }
  page.decode_at(number, block, @header.store)
}

// This is `read`, for a caller whose proofs have to know what was there.
pub fn Drive.inspect(edit self, number: PageNumber) -> Reading {
  claim identical(@header, old @header)
  claim last Drive.read(_, number) returned reading and reading == result
  claim @seen.get(number) == result.page()
  claim every other: PageNumber {
    other == number or @seen.get(other) == (old @seen).get(other)
  }

  reading = @read(number)
  @seen = proof_only(
    if reading is :good(page, _) { @seen.with_entry(number, page) } else { @seen.without(number) }
  )
  reading
}

// When this returns, the page is durable. If it's interrupted, `recover` leaves the old page or
// the new one.
pub fn Drive.write(edit self, page: Page) {
  require @is_marked(page.number)
  require not page.is_in_doubt or @is_listed(page.number)

  claim identical(@header, old @header)
  claim identical(
    @seen,
    if succeeds { (old @seen).with_entry(page.number, page) } else { old @seen },
  )

  spec block = page.encode((old @header).store)
  claim if succeeds { @was_sent(offset_of(page.number), block) and is_all_synced() }

  // The page's own block isn't touched until the spare has been synced, and no other page's is.
  claim before io.File.write_at(_, at, _) {
    at == spare_at
      or (at < spare_at and not (old self).is_full_size())
      or (at == offset_of(page.number) and (old self).was_sent(spare_at, block) and is_all_synced())
  }

  if @logbook.unmended.has(page.number) { @mending = page.number }
  @grow_back()
  @write_with_spare(page)
  @mending = none
  @seen = proof_only(@seen.with_entry(page.number, page))
}

fn Drive.write_with_spare(self, page: Page, is_rewrite: Bool = false) {
  proved require @is_full_size()

  @write_at(spare_at, page.encode(@header.store, is_rewrite))
  @file.sync()
  @write_in_place(page)
  @file.sync()
}

// Writes many pages with one sync, and without the spare. A power cut may tear them, so this is
// only for pages that the other drive has, and that this one isn't trusted for.
pub fn Drive.catch_up(edit self, pages: [Page]) {
  require @header.standing is :behind
  proved require every at, page in pages { page.number == pages[0].number + at }

  claim identical(@header, old @header)
  claim if succeeds {
    every page in pages { @seen.get(page.number) == page }
  }

  claim every number: PageNumber {
    (succeeds and pages.size > 0 and 0 <= number - pages[0].number < pages.size)
      or @seen.get(number) == (old @seen).get(number)
  }

  claim if succeeds {
    is_all_synced() and every page in pages {
      @was_sent(offset_of(page.number), page.encode(@header.store))
    }
  }

  // The spare is blanked, or `recover` could bring back an earlier version of one of these pages.
  claim if succeeds {
    any io.File.write_at(_, at, block) returned _ {
      at == spare_at and block.size == block_size and every byte in block { byte == 0 }
    }
  }

  @grow_back()
  @blank_spare()
  for page in pages { @write_in_place(page) }
  @file.sync()
  @seen = proof_only(with_pages(@seen, pages))
}

fn Drive.write_in_place(self, page: Page) {
  require @is_marked(page.number) or @is_cut_off(page.number)
  proved require @is_full_size()

  @check_not_cut()
  @write_at(offset_of(page.number), page.encode(@header.store))
}
