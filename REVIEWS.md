# Reviews

## 2027-01-07, at f15c688
Two bugs, both against a "must hold" of the last ticket. I saw no saved edit lost to a single fault,
and no panic.

### What I tried
All of it was on the built program and real files. Kills and disk errors came from
`strace -e inject`. I didn't try power cuts, or a real read-only mount.
- About 14,800 random histories of 30 steps, against a model of what each page may hold. They had
  changed and unchanged edits, absences, damage, cuts, kills, and failed writes and syncs. About
  8,700 also had failed reads and `replace`. None showed a wrong page, lost an undamaged one, asked
  a needless question, or left the drives different after a `scrub`.
- Text that looks like an option, odd bytes and file names, closed standard streams, the same file
  twice, links, a folder that appears under `serve`, and the limits of each number.
- A conflict, with `diff` and `keep`. Three scrubs at once beside edits. 3,000 runs of `health`
  beside 93,000 edits. A store of 512 MB with half of a drive zeroed or cut off (under 10 s each).

### Bugs
`gone` names no file.

**1. `health` exits with 0 after the store has found a bad page and couldn't mend it.**

    mirror a b create --pages 200
    mirror a b put 3 'gauze 120'
    mirror a b scrub
    printf XXXX | dd of=b bs=1 seek=24616 conv=notrunc     # Damage b's page 3,
    strace -f -o /dev/null -P "$PWD/b" -e inject=pwrite64:error=EIO \
      mirror a b scrub                                     # and let b's writes fail. Exit 1.
    mirror a b health

- Right: exit 1. Rule 16 and the ticket say that `health` never exits with 0 while a drive is known
  to lack a page. The store has just read b's copy as damaged and failed to replace it, and a could
  be written throughout.
- Seen: exit 0, `b: 0 damaged pages mended` and `pages in doubt: none`. `status` says "the drives
  are in step", with exit 0. But `mirror b gone get 3` fails, so losing a would lose the page.
- It happens unattended too. With the same damage and errors, `serve --check-every 1` meets the page
  and drops b, again and again, and answers `status` with `ok one drive`. The `health` command
  beside it still exited with 0 after 70 s, though NOTES.md allows it to be only 5 s behind. A
  `get 3` under `serve` does the same. A monitor sees nothing until an edit changes a page.
- `health` also exits with 0 in two other cases where the store has reported a bad page:
  - a's page 3 is damaged, and b's gives a read error. `scrub` says "page 3 can't be read", and
    exits with 1. No copy of the page could be read, yet `health` lists nothing.
  - a's page 3 is damaged, `mirror a gone get 3` fails for that reason, and b comes back.

**2. On a lone drive, a `put` that's called unchanged writes the page, every time.**

    mirror a b create --pages 200
    mirror a gone put 3 x                                  # Exit 0, with no kill or error.
    strace -f -e trace=pwrite64,fsync mirror a gone put 3 x

- Right: no write. Rule 15 and the ticket say that an edit that's called unchanged has written no
  page, and README.md that it "writes nothing".
- Seen: 4,096 bytes written to page 3's block (offset 24576), a sync, and then `page 3 is
  unchanged`. Each repeat does it again. The bytes are the same, and it's only the page that was
  written last, so the harm is small. NOTES.md's second open question gives a kill or a failed sync
  as the reason for such a write, but here there was neither.

### For the owner to decide
I saw each of these. They're deliberate or allowed by NOTES.md, but could hurt.
1. **An unchanged `put` doesn't tell a returning drive that it's behind.** Page 3 is `gauze 120` and
   page 100 is `tape`. Run `a gone put 3 'gauze 90'`, and then `a b put 100 tape`. If a now dies,
   `b gone get 3` prints `gauze 120` with exit 0, and warns only that a drive is away. After a `put`
   that changed page 100, it printed `gauze 90`. So b can be back for a whole count and stay stale.
2. **A returning old drive loses the only good copy of a page.** With b unplugged, damage a's page
   5, and run `a c replace`, which puts the page in doubt. b still has its latest contents. Plug b
   in to get them back, and `a b resync` overwrites them unasked. `get 5 --salvage` prints nothing.
3. **A lone drive that can't be written may not be readable either.** After `a gone put 1 A`, let
   a's writes fail with a full disk or an I/O error. `get 100` exits with 1, though the page is
   good. If the error is "read-only", it prints the page.
4. **`keep` can't settle a conflict while the losing drive can't be written.** `keep a` reports that
   b has failed, and asks the same question again, with exit 3. Nothing says to take b away.
5. **Saving the same contents on a lone drive can stop the store.** `a gone put 3 x`, where page 3
   is `x` already, counts as a change. After `b gone put 4 y`, the store asks which to keep.
6. **An unchanged `put` on a lone drive doesn't renew the absent copy.** If b's copy was damaged,
   `resync` and `health` both exit with 0 after b returns, and b lacks the page until it's next read.
7. **`serve` drops a raw carriage return at a line's end, and takes a missing text as empty.** If
   page 3 is `abc`, `put 3 abc` with CR LF gets `ok unchanged`. A bare `put 3` empties the page.
   README.md mentions neither.

After a failed sync, a hint for programmers can also reach the user: "A file failed to close as it
was dropped… To handle that, call Disk.close."
