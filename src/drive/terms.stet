// The terms that a drive's claims use. None of this is built into the program.
part of drive

spec fn with_pages(seen: SpecMap<PageNumber, Page>, pages: [Page]) -> SpecMap<PageNumber, Page> {
  claim if every at, page in pages { page.number == pages[0].number + at } {
    every number: PageNumber {
      result.get(number)
        == if pages.size > 0 and 0 <= number - pages[0].number < pages.size {
          some(pages[number - pages[0].number])
        } else {
          seen.get(number)
        }
    }
  }

  last = pages.last() else return seen
  with_pages(seen, pages[..pages.size - 1]).with_entry(last.number, last)
}

spec fn Drive.was_sent(self, place: Int, block: [u8]) -> Bool {
  any io.File.write_at(file, at, sent) returned _ {
    identical(file, @file) and at == place and sent == block
  }
}

spec fn is_all_synced() -> Bool {
  after io.File.write_at(file, _, _) returned _ {
    any io.File.sync(synced) returned _ { identical(synced, file) }
  }
}

spec fn are_pages_synced() -> Bool {
  after io.File.write_at(file, at, _) returned _ {
    at == spare_at or any io.File.sync(synced) returned _ { identical(synced, file) }
  }
}
