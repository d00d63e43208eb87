# Reviews

## 2027-01-07, at f15c688
Two bugs, both against a "must hold" of the last ticket. I saw no saved edit lost to a single fault,
and no panic.

### What I tried
All of it was on the built program and real files. Kills and disk errors came from
`strace -e inject`. I didn't try power cuts, or a real read-only mount.
- About 14,800 random histories of 30 steps, against a model of what each page may hold. They had
  changed and unchanged edits, absences, damage, cuts, kills, and failed writes and syncs. About
  8,700 also had failed reads and `replace`. None showed a wrong page, lost an undamaged one, asked
  a needless question, or left the drives different after a `scrub`.
- Text that looks like an option, odd bytes and file names, closed standard streams, the same file
  twice, links, a folder that appears under `serve`, and the limits of each number.
- A conflict, with `diff` and `keep`. Three scrubs at once beside edits. 3,000 runs of `health`
  beside 93,000 edits. A store of 512 MB with half of a drive zeroed or cut off (under 10 s each).

### Bugs
`gone` names no file.

**1. `health` exits with 0 after the store has found a bad page and couldn't mend it.**

    mirror a b create --pages 200
    mirror a b put 3 'gauze 120'
    mirror a b scrub
    printf XXXX | dd of=b bs=1 seek=24616 conv=notrunc     # Damage b's page 3,
    strace -f -o /dev/null -P "$PWD/b" -e inject=pwrite64:error=EIO \
      mirror a b scrub                                     # and let b's writes fail. Exit 1.
    mirror a b health

- Right: exit 1. Rule 16 and the ticket say that `health` never exits with 0 while a drive is known
  to lack a page. The store has just read b's copy as damaged and failed to replace it, and a could
  be written throughout.
- Seen: exit 0, `b: 0 damaged pages mended` and `pages in doubt: none`. `status` says "the drives
  are in step", with exit 0. But `mirror b gone get 3` fails, so losing a would lose the page.
- It happens unattended too. With the same damage and errors, `serve --check-every 1` meets the page
  and drops b, again and again, and answers `status` with `ok one drive`. The `health` command
  beside it still exited with 0 after 70 s, though NOTES.md allows it to be only 5 s behind. A
  `get 3` under `serve` does the same. A monitor sees nothing until an edit changes a page.
- `health` also exits with 0 in two other cases where the store has reported a bad page:
  - a's page 3 is damaged, and b's gives a read error. `scrub` says "page 3 can't be read", and
    exits with 1. No copy of the page could be read, yet `health` lists nothing.
  - a's page 3 is damaged, `mirror a gone get 3` fails for that reason, and b comes back.

**2. On a lone drive, a `put` that's called unchanged writes the page, every time.**

    mirror a b create --pages 200
    mirror a gone put 3 x                                  # Exit 0, with no kill or error.
    strace -f -e trace=pwrite64,fsync mirror a gone put 3 x

- Right: no write. Rule 15 and the ticket say that an edit that's called unchanged has written no
  page, and README.md that it "writes nothing".
- Seen: 4,096 bytes written to page 3's block (offset 24576), a sync, and then `page 3 is
  unchanged`. Each repeat does it again. The bytes are the same, and it's only the page that was
  written last, so the harm is small. NOTES.md's second open question gives a kill or a failed sync
  as the reason for such a write, but here there was neither.

### For the owner to decide
I saw each of these. They're deliberate or allowed by NOTES.md, but could hurt.
1. **An unchanged `put` doesn't tell a returning drive that it's behind.** Page 3 is `gauze 120` and
   page 100 is `tape`. Run `a gone put 3 'gauze 90'`, and then `a b put 100 tape`. If a now dies,
   `b gone get 3` prints `gauze 120` with exit 0, and warns only that a drive is away. After a `put`
   that changed page 100, it printed `gauze 90`. So b can be back for a whole count and stay stale.
2. **A returning old drive loses the only good copy of a page.** With b unplugged, damage a's page
   5, and run `a c replace`, which puts the page in doubt. b still has its latest contents. Plug b
   in to get them back, and `a b resync` overwrites them unasked. `get 5 --salvage` prints nothing.
3. **A lone drive that can't be written may not be readable either.** After `a gone put 1 A`, let
   a's writes fail with a full disk or an I/O error. `get 100` exits with 1, though the page is
   good. If the error is "read-only", it prints the page.
4. **`keep` can't settle a conflict while the losing drive can't be written.** `keep a` reports that
   b has failed, and asks the same question again, with exit 3. Nothing says to take b away.
5. **Saving the same contents on a lone drive can stop the store.** `a gone put 3 x`, where page 3
   is `x` already, counts as a change. After `b gone put 4 y`, the store asks which to keep.
6. **An unchanged `put` on a lone drive doesn't renew the absent copy.** If b's copy was damaged,
   `resync` and `health` both exit with 0 after b returns, and b lacks the page until it's next read.
7. **`serve` drops a raw carriage return at a line's end, and takes a missing text as empty.** If
   page 3 is `abc`, `put 3 abc` with CR LF gets `ok unchanged`. A bare `put 3` empties the page.
   README.md mentions neither.

After a failed sync, a hint for programmers can also reach the user: "A file failed to close as it
was dropped… To handle that, call Disk.close."

## 2027-01-08, at 22ad33b
Four more bugs. The first destroys saved pages, though it takes several faults. The code hasn't
changed since the review above, so its two bugs are still open.

### What I tried
I looked where that review didn't, on the built program and real files.
- 2,624 random histories of 25 steps, with about 32,000 power cuts and 4,600 conflicts. A power cut
  was made from a trace of the program's writes, by losing or tearing, by the sector, those that
  weren't synced. They also had kills, failed syncs that lose data, read-only drives, `serve`,
  `keep`, `replace`, old copies, cuts, and damaged pages and headers. None lost a saved edit, showed
  a wrong page or asked a needless question. But they had only one cut or damaged page at a time,
  and never lost the leading drive in a resync. Bugs 1 and 2 came from reading the code.
- Files that turn read-only (`chattr +i`) before and during `serve`, a sector that stays unreadable,
  signals, full and non-blocking standard streams, and devices and links as drives.
- A 4 GB store in one region, and 65,536 scattered pages in doubt (`health` took 3 s).

I didn't try a real power cut, a read-only mount, a block device or a change of the clock.

### Bugs
`gone` names no file, and `on` runs a command with a fault in one file:

    on() { strace -f -o /dev/null -P "$PWD/$1" -e "inject=$2" "${@:3}"; }

**1. After an interrupted mending of a short file, even a `get` can destroy the only good copies.**

    mirror a b create --pages 200
    mirror a b put 150 'saline 4'
    truncate -s 100000 b
    on b fsync:signal=KILL:when=8 mirror a b resync     # Killed once b has pages 128-191 back.
    rm a                                                # a dies.
    cp b copy; mirror copy gone get 150                 # saline 4, so b's page is good.
    on b pwrite64:error=ENOSPC mirror a b get 1         # Or with signal=KILL.
    mirror a b get 150

- Right: `saline 4`. b had the page, good and current, and nothing damaged it. Rule 8 says that a
  cut never costs such a page, and rule 9 that rule 8 comes first.
- Seen: `get 1` itself shrinks b from 831,488 to 536,576 bytes. `get 150` then fails with "no
  current copy of page 150 can be read". After `replace`, pages 128-199 are in doubt, and
  `get 150 --salvage` prints nothing. Only 192-199 had been missing.
- A killed `replace`, which is what `status` advises here, does the same. So does a killed `get`
  with both drives there, if a's page 150 is damaged.

**2. If the leading drive is lost in a resync, pages that were never out of date are put in doubt.**

    mirror a b create --pages 100000
    mirror a b put 1 'gauze 120'
    seq -f 'put %g x' 6400 64 99999 | mirror a gone serve           # b misses only pages 6400 on.
    (echo 'put 2 tape'; sleep 0.1; rm a) | mirror a b serve         # ok, and a dies in the resync.
    mirror a b keep b
    mirror a b get 1

- Right: `gauze 120`, and `tape` for page 2. Both were saved on both drives. Rule 1 excuses only
  "regions that weren't finished", and README.md says that `keep` puts in doubt the pages that the
  drive "hadn't caught up on". b never had anything to catch up on in this region.
- Seen: "the latest contents of page 1 were lost", and the same for page 2. `health` lists
  `0-63, 6400-99999`. With `get 2` in place of `put 2 tape`, page 1 survives. So one edit costs a
  recount of its whole region. `--salvage` still prints `gauze 120`, but can't vouch for it.

**3. `create` and `replace` delete a device that's named as a drive.** This needs the right to
change the device's folder, as root has.

    mknod null c 1 3                                    # A private copy of the null device.
    mirror a null create --pages 10

- Right: a refusal that leaves `null` alone, as for a file that holds something. NOTES.md lets it
  remove a drive's file that it failed to make, but this was there before, and is no such file. The
  usage says DRIVE1 and DRIVE2, so a device is an easy thing to type.
- Seen: "null: the system reported an error", exit 1, and `null` is gone. So is a copy of the zero
  device. `replace` does it too, and through a link it deletes the device and keeps the link.

**4. `serve` can exit with 0, and leave a resync that it could have finished.**

    mirror a b create --pages 200
    mirror a gone put 3 x
    (sleep 1; echo 'put 4 y') | on a preadv2:error=EIO:when=10..11 mirror a b serve

- Right: the drives are in step. `serve` says that page 4 can't be read and to write it again, and
  that's done. NOTES.md says that at the end of its input it finishes any resync before it exits.
- Seen: exit 0, with b "still catching up on pages 0-63", so `b gone get 3` stops with exit 3. A
  `resync` straight afterward succeeds.

### For the owner to decide
I saw each of these. They're allowed by README.md or NOTES.md, or not covered, but could hurt.
1. **A check may never touch the drives.** README.md says that it reads through the cache. With
   10,000 pages, the first check read 82 MB from the disk. The next two read nothing, yet counted.
   On a machine that stays on, a store that fits in memory can pass every week on a rotting drive.
2. **One page that neither drive can read stops all later checks.** With page 5 so, and
   `serve --check-every 1`, I damaged b's page 150 once the check had passed it. It wasn't mended
   in 70 s, nor by the request `scrub`, since no new check begins. `health` exited with 0.
3. **`keep` can still wipe a complete drive, with no warning.** Kill `a c replace` before c is
   filled, and unplug a. `status` suggests `keep c`, which puts every page in doubt. When a is back,
   the question offers "to keep c and overwrite a", and doesn't say that c is empty. It blanks a.
4. **A read-only drive's good copy goes unused after any edit.** Damage a's page 150, and make b
   read-only. `get 150` works until `put 3 x`, and then says that no current copy can be read.
   `b gone get 150` prints it. `status` suggests replacing b, which puts the page in doubt.
5. **A large region locks out edits.** With `--pages 1000000 --region-pages 1000000`, `resync` held
   the store for 11 s with no progress, and a `put` failed with "another program is using the
   store". A `get` spent 4.5 s on the resync, where NOTES.md says about 0.1 s.
6. **The cut that README.md says can go unnoticed does.** I held up the write of b's last page, and
   cut b meanwhile. `status` said "in step", and `b gone get 150` failed. It needs exact timing.
7. **`replace` doesn't keep the store private.** With a at mode 600, the new b had 644.
8. **A drive that's made through a link doesn't have its name synced.** `create` syncs the link's
   folder, and not the file's. I saw only the missing sync, and no loss from it.

Two more messages for programmers reach the user. A drive that turns read-only under `serve` gives
"Disk.write_at failed: denied (said once an hour)". `health` on a full standard output says "The
program couldn't write its standard output", and exits with 101.
