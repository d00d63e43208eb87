# Notes

The *leading* drive is the one that's trusted to have every edit. README.md has the other terms.

## Rules that must always hold

### Pages
1. An edit that I was told is saved is still there after a kill, a power cut, a check or the loss of
   one of the two drives. One that was interrupted is there whole or not at all. But if the leading
   drive is lost in a resync, edits in regions that weren't finished may be in doubt.
2. A stale or damaged page never overwrites a good current one, unless I choose that with `keep`.
3. I'm never shown a damaged page, or one that the store knows may be stale, as if it were current.
4. Opening the store never costs me a good current page, whatever fails meanwhile. Nor does a file's
   being cut short, if the store can tell that the page is good and current on either drive.

### Edits
5. `put PAGE` exits with 0 only if the page is saved. An edit that's called unchanged counts as
   saved, and one that differs from its page in any byte, or in length, is never called that.
6. An edit that's called unchanged has written no page and set no mark. Repeating the last run's
   final write in a marked region, with the same bytes, isn't the edit's own write. The store does
   that after a kill or a failed sync, and a lone drive may also do it after a clean exit.

### Which drive to keep
7. If both drives were changed while apart, the store stops when they meet, and neither is
   overwritten until I say which to keep.
8. Neither a check nor finding damage ever causes that question.
9. `keep` puts no good page in doubt where the headers show that its drive had missed nothing. Where
   they can't tell, rule 3 comes first. So a returning drive has to catch up on every region that
   was marked when it left, if the other has been edited alone since, and on every region if it's an
   old copy. Until it has, `keep` puts those in doubt, though it may have missed nothing there.

### Resyncs
10. A region is marked on the drive, or recorded there as cut off, before any of its pages is
    written, so after a crash or a drive's absence only those regions have to be looked at.
11. I can go on editing during a resync, and it tells me how far it has got.
12. After a resync, the two drives' data pages are identical.
13. Once `resync` succeeds or `status` says "in step", neither drive lacks a page that was cut off,
    even if a sync failed while it was being put back.
    - Some file systems keep losing such pages until the file is cut back, and a later run can't
      tell a failed sync from a kill. So after an interrupted mending, the next resync or edit cuts
      off and rewrites the pages that it has just read from the other drive too. That includes the
      short resync that ends a `get`. If it's stopped in between, they're only on the other drive.
    - Rule 4 comes first. Opening the store never cuts a file back, and nothing cuts off a later
      edit, or a page that the other drive can't stand in for. Pages that can't be cut off are only
      written again, or just synced while the drive is alone.

### Health
14. `health` never shows a check as finished unless every page has been read on both of today's
    drives since it began, whatever kills or absences came between.
15. No page that has been put in doubt is missing from `health` until it's written again.
16. `health` never exits with 0 while a drive is known to lack a page or a saved edit. That includes
    any bad copy that the store found and could record, until it's mended.

## Other rules

### Making a store
- A store's size is fixed. It has up to 2^32 pages, in up to 8,192 regions.
- If making a drive fails, its file is removed, but a link to it stays.
- If `create` is killed after the first file is made, `replace` makes the second.
- If a drive is made through a link, the link's folder is synced and the file's isn't, so a power
  cut soon afterward may lose the new file's name.

### Edits
- A page holds any bytes, and an inventory edit is the write of one page.
- A `put` of the same contents is still written in these cases, for the sake of rules 1 and 5:
  - A drive is alone, and hasn't yet been edited by itself. The other may have a later version of
    the page, which would replace this one unasked. That `put` counts as a change, so it can lead to
    the question of which drive to keep. After one such `put`, the rest are unchanged.
  - The page is in doubt, or one drive's copy is damaged, unreadable, cut off or out of date.
  - The last run was interrupted, and the page or a header may only be in memory, and making sure
    of it would touch another page or a file's size.
- An unchanged `put` on a lone drive marks nothing, so damage to the absent drive's copy waits for a
  `get` or a check.
- An unchanged `put` command does no resync, and doesn't tell a returning drive that it's behind. So
  if the other drive then dies, this one shows its old pages, and warns only that a drive is away.
- An interrupted edit may appear on one drive alone, and then be undone if the other is edited
  first.
- If a lone drive's edit of a damaged page fails after its mark, the other drive's copy may look
  stale. The page is then put in doubt, with that copy to salvage.

### A drive that's away or failing
- A file that's missing, can't be opened or has no readable header counts as away, and is never
  written. A drive whose write or sync fails, or whose file is moved while the store is open, is
  dropped, and the other goes on if it's up to date.
- A lone drive is trusted, with a warning. It can't know whether the other was changed meanwhile, so
  it may show old pages, and an edit there leads to the question of which to keep.
- `status`, `health` and `diff` don't tell a returning drive that it's behind.
- `serve` looks for an absent drive every 5 s, but not within a minute of last finding it.

### A drive that's read-only
- A drive that can only be read isn't away, so its header still counts. If the other drive has every
  page and every edit, the read-only one is dropped at its first write. Otherwise nothing is
  written but a record of damage: `get` and `serve` show the good pages of both, and edits,
  `resync`, `scrub` and `keep` are refused. Only then does `serve` have to be started again once the
  drive can be written.
- `get` mends nothing while a read-only drive is in use, and `status` never exits with 0 then.
  `serve` answers `status` with the advice to copy the file if edits are refused, and otherwise with
  `ok one drive`.
- A drive that fails to record damage counts as read-only for the rest of the run, so its good pages
  are still shown.

### A file that's cut short
- A cut makes no page stale. A short drive's whole pages count as before, and a resync gives it the
  rest. Until then it can be read by itself, but not edited. A page that was cut off the leading
  drive in a marked region is in doubt, since the other drive may have missed an edit of it.
- A file that's cut while the store is open has every region compared. If that happens in the middle
  of a read or a write, the drive is also dropped as if it had failed.
- A cut can go unnoticed if it falls in the instant between checking a file's size and writing its
  last page or growing it back.

### Old copies, and `keep`
- A drive that's an old copy, as from a backup, is overwritten in full. So to go back to a backup,
  restore both files, and never while the store is open. The store asks first if the copy was
  edited, or is more than 256 generations old. A `put` command that's written takes two
  generations.
- `keep` chooses a whole drive, and may choose an old backup. Edits are never merged.
- `keep` refuses a drive that's merely out of date. If the other drive is there and has caught up,
  it also refuses one that's still catching up on every page, and the question doesn't offer that.
- A new drive that's kept by itself before it's filled has every page in doubt. If the complete
  drive then returns, the question offers both, and doesn't say that one is empty. Keeping that one
  puts every page in doubt on both drives.
- A drive that's catching up saves its progress at each sweep of the marks, before an edit in a
  finished region, and when the leading drive fails. If a kill comes first, `keep` also puts in
  doubt the regions that were finished in the last 5 s.

### Marks and resyncs
- `serve` clears a mark 5 to 10 s after its region's last edit, and other commands as they end. A
  drive that's alone keeps its marks.
- A returning drive is sent every page of each marked region, even those that look the same.
- `put` and `get` end by working on any resync that's due. They begin no region after 0.1 s, but
  they finish the one that they're in, which can take far longer if it's large.
- If the only current copy of a page gives a read error, its region stays unsynchronized and the
  resync fails, until the page can be read or is written again. The same goes for a page in doubt
  that's empty, and so has nothing to salvage, if a returning drive's copy gives a read error.
- `serve` tries such a region again each minute. At the end of its input it finishes a resync that's
  under way, but doesn't wait for that next try. So after a read error it can exit with 0 and leave
  a resync unfinished, even if the page has since been written.
- `resync` and `scrub` exit with 1 if they meet a page that's in doubt.

### Checks
- A check waits for a resync, and while a drive is away or read-only. If a resync is stuck on a
  region, the check goes on with the others. What it can't read is retried each minute, and keeps it
  from finishing. It prints no progress.
- A kill loses up to 10 s of a check's work, and of the counts of mended pages. A drive that's
  dropped loses as much.
- A whole `scrub` also ends a check that `serve` began before it. One with a read-only drive, or
  that skips a region, doesn't count as a check.
- Replacing a drive, or overwriting it in full as an old copy, cancels the last check and any that's
  under way. A check whose time is in the future counts as none.

### Damage, and `health`
- `get`, a resync and a check record the bad copies that they meet. `put` doesn't look for any, and
  `health` and `diff` can't record them. A recorded page makes a resync due in its region, which
  `serve`, `put` and `get` work on unless a drive is read-only. `status` says so while either copy
  is bad, even if neither can be read.
- A `put` over a damaged copy doesn't count as mending it, and nor does putting a page in doubt.
- `health` says `needs resync` of a drive that the other leads, as one that's new, an old copy or
  back from missing an edit, and of one that's cut short or has an unmended copy, even if it's
  alone. One that's away is just `away`.
- A drive whose writes fail, but that has missed no edit and has no known bad copy, passes `health`
  until the last check is 30 days old. `serve` drops such a drive within 5 s of beginning a check,
  so in a large store it may not reach a damaged page. `scrub` does.
- `health` goes by what the drives that are there both vouch for. A copy of a drive that's in step
  passes for that drive, with the checks and the count that it had when it was copied.
- A header has room for 55 ranges of pages in doubt, and 55 that a check has yet to read, or 27 of
  those and 27 with a bad copy. Beyond that the nearest ranges are joined, so some pages are read
  that needn't be.
- `health` also lists a page that has no good current copy, if the store can't rule out that it was
  put in doubt. That's any page in a store from before `health`, until its first check.
- Beside `serve`, the `health` command can be 5 s behind. The `health` request isn't, and it calls a
  drive away if `serve` has dropped it, unless it's read-only. With neither drive, `health` fails.

### `serve`, and programs that share the store
- One program has the store at a time, and another waits up to 10 s. `resync` and `scrub` give way
  about once a second, between regions. `serve` never does, but `replace` works beside it: that
  waits up to 90 s more to see `serve` take the new drive, and otherwise exits with 1.
- A resync neither gives way nor reports progress within a region. So a very large region can make
  another command fail with "another program is using the store".
- `serve` refuses a last line that has no newline.

### Messages
- After a failed write or sync, a hint for programmers can reach standard error, such as one about
  `Disk.close` or `Disk.write_at`.
- If `health` can't write its standard output, it says so, and exits with 101 in place of 0.
