// The ways that the store refuses or fails, and what it tells the user about each.
import io
import ./geometry { PageCount }
import ./page { PageNumber }

pub type Problem =
  | no_drive
  | in_use
  | cannot_lock(io.Error)
  | same_file
  | different_stores
  | conflict
  | not_in_use(Text)
  | out_of_date(Text)
  | nothing_to_keep(Text)
  | nothing_to_replace
  | not_taken
  | last_drive_failed(io.Error)
  | read_only(drive: Text)
  | cut_short(drive: Text)
  | needs_both_drives
  | cannot_check
  | not_resynced
  | pages_in_doubt(Int)
  | no_such_page(pages: PageCount)
  | no_good_copy(PageNumber)
  | in_doubt(PageNumber)

pub fn Problem.message(self) -> Text {
  match self {
    :no_drive => "neither drive can be used"
    :in_use => "another program is using the store"
    :cannot_lock(error) => "a drive can't be locked: {error.unquoted()}"
    :same_file => "the two drives are the same file"
    :different_stores => "the two drives belong to different stores"
    :conflict => "the store needs a decision before it can go on"
    :not_in_use(name) => "{name} isn't one of the drives that are there"
    :out_of_date(name) => "there's nothing to choose, since only {name} is out of date"
    :nothing_to_keep(name) =>
      "{name} hasn't caught up on any page, so keeping it would lose them all"
    :nothing_to_replace => "both drives are there. Take away the one to be replaced first"
    :not_taken =>
      "that program isn't filling the new drive. Stop it, and run resync with these two files"
    :last_drive_failed(error) => "the only up-to-date drive has failed: {error.unquoted()}"
    :read_only(drive) => "{drive} is read-only, so nothing can be saved: copy the file to a working drive, and use the copy"
    :cut_short(drive) => "{drive} was cut short, so it can't be edited by itself. Reconnect the other drive, or if that's gone for good, run replace"
    :needs_both_drives => "that needs both drives"
    :cannot_check => "a check needs two drives that can be written"
    :not_resynced => "the drives may still differ"
    :pages_in_doubt(count) =>
      "the drives are the same, with {count.with_noun("page", "pages")} in doubt"
    :no_such_page(pages) => "the store's pages are numbered from 0 to {pages - 1}"
    :no_good_copy(number) => "no current copy of page {number} can be read"
    :in_doubt(number) =>
      "the latest contents of page {number} were lost, so it has to be written again"
  }
}
