# Notes

## Open questions
- May a resync still cut a short file back after an interrupted mending? Opening the store never
  does (rule 17). But rule 9 needs it, since a later run can't tell a kill from a failed sync. So
  the next resync or edit, even the 0.1 s that ends a `get`, cuts off and rewrites just the pages
  that it has read from the other drive too. If it's stopped in between, they're only on that drive.
- Should `health` fail for a drive that takes no writes, if it has missed no edit and no bad copy
  has been found? It doesn't, until the last check is 30 days old. `serve` drops such a drive within
  5 s of beginning a check, so in a large store it may not reach a damaged page. `scrub` does.
- Is it enough that rule 20 goes by what the headers can tell? A returning drive has to catch up on
  every region that was marked when it left, if the other has been edited alone since, and on every
  region if it's an old copy. Until it has, `keep` puts those in doubt, though it may have missed
  nothing there. Trusting them could show a stale page (rule 3).

## Rules that must always hold
1. An edit that I was told is saved is still there after a kill, a power cut or the loss of one of
   the two drives. One that was interrupted is there whole or not at all. But if the leading drive
   is lost in a resync, edits in regions that weren't finished may be in doubt.
2. A stale or damaged page never overwrites a good current one, unless I choose that with `keep`.
3. I'm never shown a damaged page, or one that the store knows may be stale, as if it were current.
4. If both drives were changed while apart, the store stops when they meet, and neither is
   overwritten until I say which to keep.
5. After a resynchronization, the two drives' data pages are identical.
6. A region is marked on the drive, or recorded there as cut off, before any of its pages is
   written, so after a crash or a drive's absence only those regions have to be looked at.
7. I can go on editing during a resynchronization, and it tells me how far it has got.
8. A file's being cut short never costs me a page that the store can tell is good and current on
   either drive.
9. Once `resync` succeeds or `status` says "in step", neither drive lacks a page that was cut off,
   even if a sync failed while it was being put back. But rule 8 comes first. After a failed sync,
   some file systems keep losing refilled pages until the file is cut back. If that would cut off a
   later edit, or a page that the other drive can't stand in for, it isn't cut that far. Those pages
   are only written again, or just synced while the drive is alone.
10. `put PAGE` exits with 0 only if the page is saved.
11. `health` never shows a check as finished unless every page has been read on both of today's
    drives since it began, whatever kills or absences came between.
12. A check never undoes a saved edit, and never causes the question of which drive to keep.
13. No page that has been put in doubt is missing from `health` until it's written again.
14. An edit that differs from its page in any byte, or in length, is never called unchanged. One
    that is called unchanged counts as saved.
15. An edit that's called unchanged has written no page and set no mark. Repeating the last run's
    final write in a marked region, with the same bytes, isn't the edit's own write. The store does
    that after a kill or a failed sync, and a lone drive may also do it after a clean exit.
16. `health` never exits with 0 while a drive is known to lack a page or a saved edit.
17. Opening the store never costs me a good current page, whatever fails meanwhile.
18. `health` never exits with 0 while a bad copy that the store found, and could record, is
    unmended.
19. Finding damage never causes the question of which drive to keep.
20. `keep` puts no good page in doubt where that drive had missed nothing. Where the store can't
    tell, rule 3 comes first.

## Other rules
- A lone drive is trusted, with a warning. It can't know whether the other was changed meanwhile, so
  it may show old pages, and an edit there leads to the question of which to keep.
- `keep` chooses a whole drive, and may choose an old backup. Edits are never merged.
- A page holds any bytes, and an inventory edit is the write of one page.
- A `put` of the same contents is still written in these cases, for the sake of rules 1, 10 and 14:
  - A drive is alone, and hasn't yet been edited by itself. The other may have a later version of
    the page, which would replace this one unasked. After one such `put`, the rest are unchanged.
  - The page is in doubt, or one drive's copy is damaged, unreadable, cut off or out of date.
  - The last run was interrupted, and the page or a header may only be in memory, and making sure
    of it would touch another page or a file's size.
- An unchanged `put` on a lone drive marks nothing, so damage to the absent drive's copy waits for a
  `get` or a check.
- A `put` over a damaged copy doesn't count as mending it, and nor does putting a page in doubt.
- A check waits for a resync, and while a drive is away or read-only. If a resync is stuck on a
  region, the check goes on with the others. What it can't read is retried each minute, and keeps it
  from finishing. It prints no progress.
- A check stops at the end of `serve`'s input, unless that session was sent `scrub`. A kill loses up
  to 10 s of its work, and of the counts of mended pages. A drive that's dropped loses as much.
- A whole `scrub` also ends a check that `serve` began before it. One with a read-only drive, or
  that skips a region, doesn't count as a check.
- Replacing a drive, or overwriting it in full as an old copy, cancels the last check and any that's
  under way. A check whose time is in the future counts as none.
- `health` goes by what the drives that are there both vouch for. A copy of a drive that's in step
  passes for that drive, with the checks and the count that it had when it was copied.
- Beside `serve`, the `health` command can be 5 s behind. The `health` request isn't, and it calls a
  drive away if `serve` has dropped it, unless it's read-only. With neither drive, `health` fails.
- `health` says `needs resync` of a drive that the other leads, as one that's new, an old copy or
  back from missing an edit, and of one that's cut short or has an unmended copy, even if it's
  alone. One that's away is just `away`.
- `get`, a resync and a check record the bad copies that they meet. `put` doesn't look for any, and
  `health` and `diff` can't record them. A recorded page makes a resync due in its region, which
  `serve`, `put` and `get` work on unless a drive is read-only. `status` says so while either copy
  is bad, even if neither can be read.
- A drive that fails to record damage counts as read-only for the rest of the run, so its good pages
  are still shown.
- `health` also lists a page that has no good current copy, if the store can't rule out that it was
  put in doubt. That's any page in a store from before `health`, until its first check.
- A file that's missing, can't be opened or has no readable header counts as away, and is never
  written. A drive whose write or sync fails, or whose file is moved while the store is open, is
  dropped, and the other goes on if it's up to date.
- A cut makes no page stale. A short drive's whole pages count as before, and a resync gives it the
  rest. Until then it can be read by itself, but not edited. A page that was cut off the leading
  drive in a marked region is in doubt, since the other drive may have missed an edit of it.
- A file that's cut while the store is open has every region compared. If that happens in the middle
  of a read or a write, the drive is also dropped as if it had failed.
- A drive that can only be read isn't away, so its header still counts. If the other drive has every
  page and every edit, the read-only one is dropped at its first write. Otherwise nothing is
  written but a record of damage: `get` and `serve` show the good pages of both, and edits,
  `resync`, `scrub` and `keep` are refused. Only then does `serve` have to be started again once the
  drive can be written.
- `get` mends nothing while a read-only drive is in use, and `status` never exits with 0 then.
  `serve` answers `status` with the advice to copy the file if edits are refused, and otherwise with
  `ok one drive`.
- An interrupted edit may appear on one drive alone, and then be undone if the other is edited
  first.
- If a lone drive's edit of a damaged page fails after its mark, the other drive's copy may look
  stale. The page is then put in doubt, with that copy to salvage.
- A drive that's an old copy, as from a backup, is overwritten in full. So to go back to a backup,
  restore both files, and never while the store is open. The store asks first if the copy was
  edited, or is more than 256 generations old. A `put` command that's written takes two
  generations.
- A returning drive is sent every page of each marked region, even those that look the same.
- `keep` refuses a drive that's merely out of date. If the other drive is there and has caught up,
  it also refuses one that's still catching up on every page, and the question doesn't offer that.
- A drive that's catching up saves its progress at each sweep, before an edit in a finished region,
  and when the leading drive fails. If a kill comes first, `keep` also puts in doubt the regions
  that were finished in the last 5 s.
- If the only current copy of a page gives a read error, its region stays unsynchronized and the
  resync fails, until the page can be read or is written again. `serve` retries each minute.
- So it does if a page in doubt has nothing to salvage, and a returning drive's copy gives a read
  error. A page in doubt that's empty counts as having nothing to salvage.
- `resync` and `scrub` exit with 1 if they meet a page that's in doubt.
- `put` and `get` also spend about 0.1 s on any resync that's due. A `put` command that's unchanged
  doesn't, and nor does it tell a returning drive that it's behind. `status`, `health` and `diff`
  write nothing.
- One program has the store at a time, and another waits up to 10 s. `resync` and `scrub` give way
  about once a second, between regions. `serve` never does, but `replace` works beside it: that
  waits up to 90 s more to see `serve` take the new drive, and otherwise exits with 1.
- `serve` clears a mark 5 to 10 s after its region's last edit, and other commands as they end. A
  drive that's alone keeps its marks.
- `serve` looks for an absent drive every 5 s, but not within a minute of last finding it. It
  refuses a last line that has no newline. At the end of its input it finishes any resync before it
  exits.
- A store's size is fixed. It has up to 2^32 pages, in up to 8,192 regions.
- If making a drive fails, its file is removed, but a link to it stays.
- If `create` is killed after the first file is made, `replace` makes the second.
