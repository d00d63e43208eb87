// Makes drives read-only at the end of generated histories, and compares what the store then shows
// with what it shows from copies on working drives.
import file_details
import io
import system { FakeDisk }
import ./bench { Recorder, Side, damage, data_pages, offset_of, open_both, open_only, spare_at }
import ./event { Monitor }
import ./pair
import ./problem { Problem }
import ./resync
import ./store { Store }
import ./survey

with Fs, Disk, FileInfo, FileControl = FakeDisk.new(), Monitor = Recorder {}

const advice = "copy the file to a working drive"

type Number = Int where 0 <= it < 4  // Few pages are used, so that steps often meet.
type Delay = Int where 0 <= it < 30  // how many writes and syncs succeed first

// Only a is ever edited alone, so it always has the latest edits.
type Step =
  | put(Number, is_alone: Bool, power_cut: Delay?)
  | damage(Side, Number)
  | cut(Side, from: Number)

type Steps = List<Step> where it.size <= 6

// Returns true if a surely has an edit that b lacks.
fn play(steps: [Step]) -> Bool {
  bench.create()
  Disk.garbles_torn_writes = true
  var is_ahead = false
  for turn, step in steps {
    match step {
      :put(number, is_alone, power_cut) => {
        Disk.power_loss_after = power_cut else -1
        {
          opened = if is_alone { open_only("a") } else { open_both() }
          bench.put_and_close(opened, number, "{turn} ".repeat(1000))
          if is_alone { is_ahead = true }
        } catch problem {
          expect power_cut is not none or problem is :cut_short(_)
        }

        Disk.power_loss_after = -1
        Disk.restart(turn)
      }
      :damage(side, number) => damage(side.path(), number)
      :cut(side, from) => io.open_to_write(side.path()).resize(offset_of(from))
    }
  }

  is_ahead
}

// A page that's refused is none.
fn pages_shown(edit opened: Store) -> List<List<u8>?> {
  var pages = List<List<u8>?>()
  for number in 0..7 {
    pages.push(some(opened.get(number)) catch Problem.in_doubt(_) | Problem.no_good_copy(_) {
      none
    })
  }

  pages
}

fn pages_in_copies(has_b: Bool) -> List<List<u8>?> {
  io.copy_file("a", "c")
  if has_b { io.copy_file("b", "d") }
  var copies = Store.open(["c", "d"])
  pages_shown(edit copies)
}

fn expect_refusal(action: fn() fails Problem) {
  action() catch problem {
    expect problem.message().contains(advice)
    return
  }

  expect false
}

type Other = away | working | read_only

test "read-only drives show what copies of them would, and save an edit or refuse it" (
  steps: Steps,
  other: Other,
) {
  is_ahead = play(steps)
  expected = pages_in_copies(other is not :away)
  file_details.chmod("a", 0o444)
  if other is :read_only { file_details.chmod("b", 0o444) }
  if other is :away { Fs.denied = ["b"] }

  status = survey.status(["a", "b"])
  expect status.condition is :at_risk and status.text.contains(advice)
  expect status.text.lines()[0].contains("read-only")

  (was, header) = (copy Fs.files, if other is :working { some(bench.header_of("b")) } else { none })
  var opened = open_both()
  if status.text.contains("edits go only to b") {
    expect other is :working and not is_ahead
    expect opened.put(0, "new".bytes) is :written
    opened.close()
    expect bench.text_of(open_only("b"), 0) == "new"
    return
  }

  expect pages_shown(edit opened) == expected
  expect_refusal(() => { _ = opened.put(0, "new".bytes) })
  expect pages_shown(edit opened) == expected
  opened.close()
  expect_refusal(() => resync.run(["a", "b"], :regions_left))
  if other is not :working or not has_bad_copy() {
    expect Fs.files == was
    return
  }

  // A drive that works may have recorded the damage, and nothing else.
  expect Fs.files["a"] == was["a"] and Fs.files["b"][spare_at..] == was["b"][spare_at..]
  expect bench.header_of("b") == header
}

fn has_bad_copy() -> Bool {
  any drive in pair.peek(["a", "b"]).drives {
    any number in 0..7 {
      drive.read(number) is :damaged(_) and not drive.is_cut_off(number)
    }
  }
}

test "a drive that turns read-only while it alone has the latest edits goes on being read" {
  bench.create()
  bench.put_and_close(open_only("a"), 1, "gauze 90")
  var opened = if each(false, true) { open_both() } else { open_only("a") }
  was = (data_pages("a"), data_pages("b"))
  Disk.write_at.answer_next(:failed(each(:read_only, :denied)))
  expect_refusal(() => { _ = opened.put(1, "gauze 80".bytes) })
  expect opened.get(1) == "gauze 90".bytes
  expect (data_pages("a"), data_pages("b")) == was
}
