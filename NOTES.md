# Notes

## Open questions
- **Should one drive be trusted by itself?** A drive can't know whether the other was changed while
  it was away. The spec expects edits to go on without a drive, so the store runs on either one, and
  warns. It may then show old pages, and an edit there leads to the question of which to keep.
- **Is "which to keep" one whole drive?** It's taken to be. Edits aren't merged, even if they're on
  different pages, since one inventory change may span several.
- **What does the inventory look like?** The spec doesn't say, so a page holds any bytes, and an
  inventory edit is the write of one page.

## Rules that must always hold
1. An edit that I was told is saved is still there after a kill, a power cut or the loss of one of
   the two drives. One that was interrupted is there whole or not at all.
2. A stale or damaged page never overwrites a good current one.
3. I'm never shown a damaged page, or one that the store knows may be stale, as if it were current.
4. If both drives were changed while apart, nothing is read or written until I say which to keep.
5. After a resynchronization, the two drives' data pages are identical.
6. A region is marked on the drive before any of its pages is written, so after a crash or a drive's
   absence only the marked regions have to be looked at.
7. I can go on editing during a resynchronization, and it tells me how far it has got.
