// Edits that change nothing. These tests run the real main on a simulated machine.
import server/scenarios {
  CommandResult, kill, main_host, power_loss, remove_file, run_command, start_command, wait,
  write_file,
}
import ./bench { offset_of }
import ./machine { Sample, cut_short, damage, file, set_mode, succeed, with_store }

const sample = Sample { options: "--pages 100", gauze_page: 3 }

// Counts the writes and syncs so far.
fn changes() -> Int {
  var count = 0
  main_host().edit_disk(disk => { count = disk.changes_tried })
  count
}

type Way = command | request

// Makes an edit that has to succeed, and returns whether it was called unchanged.
fn is_unchanged(way: Way, drives: Str, number: Int, text: Str) -> Bool {
  if way is :command {
    ran = run_command("{drives} put {number}", input: text)
    expect ran.exit_code == 0 and ran.stdout == ""
    return ran.stderr.contains("page {number} is unchanged")
  }

  ran = run_command("{drives} serve --check-every 0", input: "put {number} {text}\n")
  expect ran.exit_code == 0 and ran.stdout is "ok\n" | "ok unchanged\n"
  ran.stdout == "ok unchanged\n"
}

test "only the very same bytes are unchanged, and other edits count as usual" with scenarios {
  with_store(sample, () => {
    expect run_command("b a put 3", input: "gauze 120")
      == CommandResult { stderr: "mirror: page 3 is unchanged\n" }
    expect run_command("a b status").stdout == """
      a: 100 pages, generation 3, no marks
      b: 100 pages, generation 3, no marks
      the drives are in step

      """

    talk = [
      (`put 3 gauze\x20120`, "ok unchanged"),
      (`put 3 gauze 120\n`, "ok"),
      ("put 3 gauze 12", "ok"),
      ("put 3 gauze 12", "ok unchanged"),
      ("put 4 ", "ok unchanged"),
      (`put 4 \x00`, "ok"),
      ("put 4 ", "ok"),
      ("put 100 ", "error the store's pages are numbered from 0 to 99"),
      ("get 3", "ok gauze 12"),
      ("scrub", "ok"),
    ]
    expect run_command("a b serve --check-every 0", input: talk.map(turn => "{turn.0}\n").join(""))
      == CommandResult { stdout: talk.map(turn => "{turn.1}\n").join("") }

    succeed("a gone put 3 'gauze 90'")
    expect run_command("b a health") == CommandResult {
      exit_code: 1,
      stdout: """
        last check: 0 days ago
        b: 0 damaged pages mended, needs resync
        a: 0 damaged pages mended
        pages in doubt: none

        """,
    }
  })
}

test "an unchanged edit makes no write and no sync" with scenarios {
  with_store(sample, () => {
    was = changes()
    way = each(Way.all)
    expect is_unchanged(way, "a b", 3, "gauze 120") and is_unchanged(way, "b a", 99, "")
    expect changes() == was
  })
}

type Chore = one_drive | drive_is_back | old_copy | marks_from_a_kill | cut_short

test "an unchanged put command leaves a resync that's due as it was" with scenarios {
  with_store(sample, () => {
    chore = each(Chore.all)
    match chore {
      :one_drive | :drive_is_back => succeed("a gone put 5 away")
      :old_copy => {
        backup = file("b")
        succeed("a b put 5 later")
        write_file("b", backup)
      }
      :marks_from_a_kill => {
        start_command("a b serve").type_text("put 5 busy\n")
        wait(1s)
        kill()
      }
      :cut_short => cut_short("b", offset_of(6))
    }

    drives = if chore is :one_drive { "a gone" } else { each("a b", "b a") }
    was = (run_command("a b status"), changes())
    expect is_unchanged(:command, drives, 3, "gauze 120")
    expect (run_command("a b status"), changes()) == was and was.0.exit_code == 1

    written = run_command("a b put 3 'gauze 90'")
    expect written.exit_code == 0 and written.stderr.starts_with("mirror: resync: ")
  })
}

test "the same contents are written if a copy is damaged or cut off" with scenarios {
  with_store(sample, () => {
    name = each("a", "b")
    if each(false, true) { damage(name, [3]) } else { cut_short(name, offset_of(3)) }
    expect not is_unchanged(:command, "a b", 3, "gauze 120")
    expect run_command("{name} gone get 3").stdout == "gauze 120"
  })
}

test "the same contents are written if the page is in doubt" with scenarios {
  with_store(sample, () => {
    for name in ["a", "b"] { damage(name, [3]) }
    expect run_command("a b get 3 --salvage") == CommandResult {}
    expect not is_unchanged(each(Way.all), "a b", 3, "")
    expect run_command("a b get 3") == CommandResult {}
  })
}

test "an edit is written if only one of the drives has it" with scenarios {
  with_store(sample, () => {
    succeed("a gone put 3 'gauze 90'")
    text = each("gauze 90", "gauze 120")
    expect not is_unchanged(:command, each("a b", "b a"), 3, text)
    expect ["a", "b"].all(name => run_command("{name} gone get 3").stdout == text)
  })
}

test "an edit of a stale lone drive isn't lost for looking unchanged" with scenarios {
  with_store(sample, () => {
    succeed("a gone put 3 'gauze 90'")
    expect not is_unchanged(each(Way.all), "b gone", 3, "gauze 120")
    expect run_command("a b get 3").exit_code == 3
    succeed("a b keep b")
    expect run_command("a b get 3").stdout == "gauze 120"
  })
}

test "once a lone drive says that it has been changed, it skips unchanged edits" with scenarios {
  with_store(sample, () => {
    succeed("a gone put 3 'gauze 90'")
    was = file("a")
    way = each(Way.all)
    expect is_unchanged(way, "a gone", 3, "gauze 90") and is_unchanged(way, "a gone", 99, "")
    expect file("a") == was
  })
}

test "a read-only drive that edits go on without doesn't make one a change" with scenarios {
  with_store(sample, () => {
    set_mode("b", 0o444)
    way = each(Way.all)
    expect is_unchanged(way, "a b", 3, "gauze 120")
    expect not is_unchanged(way, "a b", 3, "gauze 90") and is_unchanged(way, "a b", 3, "gauze 90")
  })
}

type Bar = read_only | cut_short | conflict

test "an edit that's refused is refused even if it would change nothing" with scenarios {
  with_store(sample, () => {
    succeed("a gone put 4 away")
    bar = each(Bar.all)
    match bar {
      :read_only => set_mode("a", 0o444)
      :cut_short => {
        cut_short("a", offset_of(87))
        remove_file("b")
      }
      :conflict => succeed("b gone put 5 away")
    }

    refused = run_command("a b put 3 other")
    expect refused.exit_code == if bar is :conflict { 3 } else { 1 }
    expect run_command("a b put 3 'gauze 120'") == refused
    expect run_command("a b serve", input: "put 3 gauze 120\n")
      == run_command("a b serve", input: "put 3 other\n")
  })
}

test "whatever fails, an edit that's tried again and succeeds outlasts a power cut" with scenarios {
  with_store(sample, () => {
    drives = each("a b", "a gone")
    _ = simulate(() => run_command("{drives} put 3 'gauze 90'"))
    _ = is_unchanged(each(Way.all), drives, 3, "gauze 90")
    power_loss()
    expect run_command("{drives} get 3").stdout == "gauze 90"
  })
}
