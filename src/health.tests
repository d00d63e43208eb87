// These tests run the real main on a simulated machine.
import server/scenarios {
  CommandResult, becomes_true, kill, move_clock, remove_file, run_command, set_disk_fault,
  start_command, wait, write_file,
}
import ./bench { block_size, offset_of }
import ./machine { Sample, cut_short, damage, file, set_mode, succeed, with_store }
import ./main

const sample = Sample { options: "--pages 20 --region-pages 2" }

fn lose(numbers: [Int]) {
  damage("a", numbers)
  damage("b", numbers)
  for number in numbers { expect run_command("a b get {number}").exit_code == 1 }
}

fn lines(drives: Str = "a b") -> List<Text> {
  run_command("{drives} health").stdout.lines().map(line => copy line)
}

fn in_doubt(drives: Str = "a b") -> Text {
  lines(drives).last()?.strip_prefix("pages in doubt: ") else panic("there's no such line")
}

test "health reports each drive in the order given, and writes nothing" with scenarios {
  with_store(sample, () => {
    lose([3, 17, 18, 19])
    damage("b", [1, 5])
    damage("a", [6])
    for number in [1, 5, 6] { succeed("a b get {number}") }

    was = (file("a"), file("b"))
    expect run_command("b a health") == CommandResult {
      exit_code: 1,
      stdout: """
        last check: never
        b: 2 damaged pages mended
        a: 1 damaged page mended
        pages in doubt: 3, 17-19

        """,
    }

    expect (file("a"), file("b")) == was
  })
}

test "a drive may be away or read-only, but with neither there's no report" with scenarios {
  with_store(sample, () => {
    set_mode("b", 0o444)
    expect lines("gone b")[1..3] == ["gone: away", "b: 0 damaged pages mended, read-only"]
    neither = run_command("c d health")
    expect neither.exit_code == 1 and neither.stdout == ""
  })
}

test "a page stays listed through damage, absences and a new drive, until it's written"
    with scenarios {
  with_store(sample, () => {
    lose([3, 4])
    damage("a", [3, 9])
    damage("b", [3])
    expect in_doubt() == "3-4" and in_doubt("a gone") == "3-4"

    succeed("b gone put 4 counted")
    expect in_doubt() == "3" and in_doubt("a gone") == "3-4"

    remove_file("a")
    _ = run_command("a b replace")
    expect in_doubt("a gone") == "3"
    succeed("a b put 3 counted")
    expect in_doubt() == "none"
  })
}

test "more pages in doubt than the header has room for are all listed" with scenarios {
  scenarios.run(main.main, autostart: false, () => {
    succeed("a b create --pages 130")
    numbers = List.filled_by(65, at => 2 * at)
    damage("a", numbers)
    damage("b", numbers)
    expect run_command("a b scrub").exit_code == 1
    expect in_doubt() == numbers.map(number => "{number}").join(", ")
  })
}

test "an older store has never been checked, and its pages in doubt are found" with scenarios {
  with_store(sample, () => {
    lose([3, 19])
    damage("a", [5])
    expect run_command("a b scrub").exit_code == 1
    for name in ["a", "b"] { write_file(name, bench.without_logbook(file(name))) }
    if each(false, true) { succeed("a b put 7 x") }
    expect lines() == [
      "last check: never",
      "a: 0 damaged pages mended",
      "b: 0 damaged pages mended",
      "pages in doubt: 3, 19",
    ]
  })
}

test "health doesn't wait for serve, even to ask which drive to keep" with scenarios {
  with_store(sample, () => {
    succeed("b gone put 1 there")
    server = start_command("a gone serve")
    server.type_text("put 1 here\n")
    wait(1s)
    expect start_command("a gone health").wait_for_exit(1s) == 1
    asking = start_command("a b health")
    expect asking.wait_for_exit(1s) == 3 and asking.stderr().contains("Which should be kept?")
  })
}

test "edits that go on while health reads never look like trouble" with scenarios {
  with_store(sample, () => {
    lose([19])
    succeed("a gone put 0 away")
    set_disk_fault(:slow(20ms))
    server = start_command("a b serve")
    server.type_text(List.filled_by(9, at => "put {2 * at} edited\n").join(""))
    drives = each("a b", "b a")
    for _ in 0..12 {
      ran = run_command("{drives} health")
      expect ran.exit_code == 1 and ran.stderr == "" and ran.stdout.ends_with("doubt: 19\n")
    }
  })
}

fn last_check(drives: Str = "a b") -> Text {
  lines(drives)[0].strip_prefix("last check: ") else panic("there's no such line")
}

test "a scrub counts as a check for 30 days, and a time in the future as none" with scenarios {
  with_store(sample, () => {
    status = run_command("a b status")
    succeed("a b scrub")
    expect run_command("a b status") == status

    (time, age, exit_code) = each(
      (0s, "0 days ago", 0),
      (day - 1m, "0 days ago", 0),
      (day, "1 day ago", 0),
      (30 * day - 1m, "29 days ago", 0),
      (30 * day, "30 days ago", 1),
      (1000 * day, "1000 days ago", 1),
      (-1m, "never", 1),
    )

    move_clock(time)
    expect last_check() == age and run_command("a b health").exit_code == exit_code
    succeed("a b scrub")
    expect last_check() == "0 days ago"
  })
}

type Trouble = away | read_only | page_in_doubt

test "a recent check isn't enough for health to succeed" with scenarios {
  with_store(sample, () => {
    succeed("a b scrub")
    name = each("a", "b")
    match each(Trouble.all) {
      :away => remove_file(name)
      :read_only => set_mode(if name == "a" { "a" } else { "b" }, 0o444)
      :page_in_doubt => lose([3])
    }

    expect last_check() == "0 days ago" and run_command("a b health").exit_code == 1
  })
}

test "a scrub that meets a page in doubt counts, but one with a read-only drive doesn't"
    with scenarios {
  with_store(sample, () => {
    lose([3])
    is_read_only = each(false, true)
    if is_read_only { set_mode("b", 0o444) }
    expect run_command("a b scrub").exit_code == 1
    expect last_check() == if is_read_only { "never" } else { "0 days ago" }
  })
}

test "a scrub with a read-only drive is no check, even if it finds nothing to mend" with scenarios {
  with_store(sample, () => {
    set_mode("b", 0o444)
    was = file("a")
    succeed("{each("a b", "b a")} scrub")
    expect last_check("a gone") == "never" and file("a") == was
  })
}

test "a check outlasts an absence, but not an old copy or a new drive" with scenarios {
  with_store(sample, () => {
    succeed("a b scrub")
    backup = file("b")
    succeed("a gone put 1 away")
    succeed("a b resync")
    expect last_check() == "0 days ago"

    if each(false, true) {
      write_file("b", backup)
      expect last_check() == "never"
      succeed("a b resync")
    } else {
      remove_file("b")
      succeed("a b replace")
    }

    expect ["a b", "a gone", "b gone"].all(drives => last_check(drives) == "never")
  })
}

test "a copy from before a check doesn't pass for checked, though it's in step" with scenarios {
  with_store(sample, () => {
    backup = file("b")
    succeed("a b scrub")
    write_file("b", backup)
    expect last_check() == "never" and last_check("b a") == "never"
  })
}

type Lack = an_edit | rest_of_a_resync | edits_since_a_backup | every_page | last_byte | grown_gap

test "a drive that lacks a page or an edit needs a resync, until it has had one" with scenarios {
  with_store(sample, () => {
    succeed("a b scrub")
    (name, other) = each(("a", "b"), ("b", "a"))
    match each(Lack.all) {
      :an_edit => succeed("{other} gone put 3 away")
      :rest_of_a_resync => {
        succeed("{other} gone put 3 away")
        expect run_command("a b get 20").exit_code == 1  // This gets no further than the reunion.
      }
      :edits_since_a_backup => {
        backup = file(name)
        succeed("a b put 3 later")
        write_file(name, backup)
      }
      :every_page => cut_short(name, each(block_size, offset_of(0)))
      :last_byte => cut_short(name, offset_of(20) - 1)
      :grown_gap => {
        cut_short(name, offset_of(2))
        set_disk_fault(:slow(100ms))  // So the put has no time to mend it.
        succeed("a b put 19 x")
        set_disk_fault(:ok)
        expect file(name).size == file(other).size
      }
    }

    due = run_command("a b health")
    expect due.exit_code == 1
    expect due.stdout.lines().filter(line => line.contains("resync")) is [line]
      and line.starts_with("{name}: ")
      and line.ends_with(" mended, needs resync")

    succeed("a b resync")
    expect not run_command("a b health").stdout.contains("resync")
    succeed("a b scrub")
    succeed("a b health")
  })
}

test "a short drive needs a resync even if it leads, is alone or is read-only" with scenarios {
  with_store(sample, () => {
    succeed("a gone put 0 away")
    cut_short("a", offset_of(2))
    set_mode("a", 0o444)
    a_line = "a: 0 damaged pages mended, needs resync, read-only"
    b_line = "b: 0 damaged pages mended, needs resync"
    expect lines() == ["last check: never", a_line, b_line, "pages in doubt: none"]
    expect lines("a gone")[1..3] == [a_line, "gone: away"]
    expect run_command("a b serve", input: "health\n").stdout == "ok {lines().join("; ")}\n"
  })
}

test "marks alone don't call for a resync, during serve's edits or after a kill" with scenarios {
  with_store(sample, () => {
    succeed("a b scrub")
    well = run_command("a b health")
    server = start_command("a b serve")
    server.type_text("put 3 gauze 120\nhealth\n")
    wait(1s)
    expect server.stdout() == "ok\nok {well.stdout.lines().join("; ")}\n"
    expect run_command("a b health") == well

    kill()
    expect run_command("a b status").stdout.contains("marks on pages 2-3")
    expect run_command("a b health") == well and well.exit_code == 0
  })
}

test "while serve mends a drive, the request and the command both tell of it" with scenarios {
  with_store(sample, () => {
    succeed("a b scrub")
    if each(false, true) {
      cut_short("b", offset_of(0))
    } else {
      for region in 0..10 { succeed("a gone put {2 * region} away") }
    }

    set_disk_fault(:slow(200ms))
    server = start_command("a b serve")
    server.type_text("health\n")
    expect becomes_true(1m, () => server.stdout().ends_with("\n"))
    expect server.stdout().ends_with(" mended, needs resync; pages in doubt: none\n")
    expect lines()[2].ends_with(" mended, needs resync")

    wait(1m)
    server.type_text("health\n")
    wait(5s)
    expect server.stdout().lines()[1] == "ok {lines().join("; ")}"
    succeed("a b health")
  })
}
