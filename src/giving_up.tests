// Loses the leading drive at the end of generated resyncs, and looks at what `keep` leaves.
import io
import system { FakeDisk }
import ./bench { Recorder, Side, damage, open_both, open_only, put_and_close }
import ./event { Monitor }
import ./problem { Problem }
import ./setup
import ./store

with Fs, Disk, FileInfo, FileControl = FakeDisk.new(), Monitor = Recorder {}

type Number = Int where 0 <= it < 7
type Absence = missed(Number, Number) | new_drive

type Step = put(Number) | mend(Side, Number) | resync_region_of(Number) | sweep | kill
type Steps = List<Step> where it.size <= 8

test "keep puts in doubt just the regions that the drive had yet to catch up on" (
  absence: Absence,
  steps: Steps,
  is_death_seen: Bool,
) {
  bench.create()
  var texts = List<Text>.filled(7, ""), missed = Set.of([0, 1, 2, 3])
  if absence is :missed(one, other) {
    missed = Set.of([one / 2, other / 2])
    for at, number in [one, other] {
      texts[number] = "away {at}"
      put_and_close(open_only("a"), number, texts[number])
    }
  } else {
    io.remove("b")
    setup.replace_drive(["a", "b"])
  }

  // A kill may lose the progress since the last sweep, except where there has been an edit since.
  var opened = open_both(), just_done = Set<Int>(), forgotten = Set<Int>()
  for turn, step in steps {
    match step {
      :put(number) => {
        texts[number] = "edit {turn}"
        expect opened.put(number, texts[number].bytes) is :written
        just_done.swap_remove(number / 2)
      }
      :mend(side, number) => {
        damage(side.path(), number)
        if side is :a and missed.has(number / 2) { _ = opened.put(number, texts[number].bytes) }
        expect opened.get(number) == texts[number].bytes
      }
      :resync_region_of(number) => {
        _ = opened.resync(number / 2)
        if missed.has(number / 2) or forgotten.has(number / 2) { just_done.add(number / 2) }
        missed.swap_remove(number / 2)
        forgotten.swap_remove(number / 2)
      }
      :sweep => {
        opened.sweep()
        just_done = Set()
      }
      :kill => {
        _ = take opened
        forgotten.add_all(replace(edit just_done, Set()))
        opened = open_both()
      }
    }
  }

  io.remove("a")
  if is_death_seen {
    opened.drop_missing() catch Problem.last_drive_failed(_) {}
  } else {
    forgotten.add_all(just_done)
  }

  _ = take opened
  _ = store.keep(["a", "b"], "b") catch Problem.needs_both_drives { false }
  var kept = open_both()
  for number, text in texts {
    page = kept.salvage(number)
    expect page.is_in_doubt == missed.has(number / 2) or forgotten.has(number / 2)
    expect page.is_in_doubt or page.contents == text.bytes
  }
}
