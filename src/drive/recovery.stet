// Finishes what the last run was writing, which the spare block tells of.
part of drive

// Finishes what the last run was writing. What's read back after a kill or a failed sync may not
// be on the drive yet, and only writing it again makes sure. Call this before any other write.
pub fn Drive.recover(edit self) {
  claim identical(@header, old @header)
  claim every number: PageNumber { @seen.get(number) is none }

  @forget()
  @is_recovered = false
  if not @do_copies_agree { @save(@header) }

  block = read_blocks(@file, spare_at, 1) catch _ { return }
  @finish_spare(block)
  @is_recovered = true
}

// For proofs only. A store that can't write calls this in place of `recover`.
pub fn Drive.forget(edit self) { @seen = proof_only(SpecMap<PageNumber, Page>()) }

// The spare may hold an edit, a refill's list, or a refilled page that was being written again.
fn Drive.finish_spare(edit self, block: [u8]) {
  claim identical(@header, old @header)

  if page.decode_list(block, @header.store) is some(numbers) { return @resume_refill(numbers) }

  :good(spare, _) = page.decode(block, @header.store) else return
  if not @is_marked(spare.number) { return }

  if page.holds_rewrite(block) { @resume_rewrite(spare, block) } else { @finish_edit(spare, block) }
}

// Finishes or undoes the write of `spare`, which was decoded from `block`.
fn Drive.finish_edit(edit self, spare: Page, block: [u8]) {
  match @read(spare.number) {
    :good(found, _) => {
      if found == spare {
        @grow_back()
        @write_in_place(spare)
      } else {
        // The write never got as far as the page's place, so nobody was told that it's saved.
        @blank_spare()
      }

      @file.sync()
      @save_logbook()
    }
    :damaged(_) => @mend_from_spare(spare, block)
    :unreadable => {
      @file.sync()  // The page may be good, and the spare only in memory.
      @mend_from_spare(spare, block)
    }
  }
}

fn Drive.mend_from_spare(edit self, spare: Page, block: [u8]) {
  @mending = spare.number
  @grow_back()
  @write_in_place(spare)
  @file.sync()
  @mending = none
  @logbook.count_mended(1)

  // If the spare's own sync failed, a power cut could bring back an earlier version there. It's
  // safe to write now that it isn't the only good copy.
  @write_at(spare_at, block)
  @file.sync()
  @save_logbook()
}

// False if the page or the header may only be in memory, until `recover` has written it again.
pub fn Drive.is_sure_of(self, number: PageNumber) -> Bool {
  if @is_recovered { return not @unsure.has(number) }

  block = read_blocks(@file, spare_at, 1) catch _ { return false }
  is_refilled = page.decode_list(block, @header.store) is some(numbers) and numbers.has(number)
  is_last_written =
    @is_marked(number) and page.decode(block, @header.store).page()?.number == number
  @do_copies_agree and not is_refilled and not is_last_written
}

// True if `recover` would leave the file's size, and every other page, as they are.
pub fn Drive.recovers_only(self, number: PageNumber) -> Bool {
  @is_full_size() and @read_spare().page()?.number == number
}

// Changes what was read in the page's place to what `recover` would leave there, for when nothing
// can be written.
pub fn Drive.allow_for_recovery(self, number: PageNumber, edit reading: Reading) {
  if reading is :good(_, _) or not @is_marked(number) { return }

  spare = @read_spare()
  if spare.page()?.number == number { reading = spare }
}
