// These tests run the real main on a simulated machine.
import file_details
import server/scenarios {
  CommandResult, main_host, move_clock, read_file_bytes, remove_file, run_command, set_disk_fault,
  start_command, wait, write_file,
}
import ./bench
import ./main

fn with_store(scene: fn()) {
  scenarios.run(main.main, autostart: false, () => {
    succeed("a b create --pages 20 --region-pages 2")
    scene()
  })
}

fn succeed(command: Str) { expect run_command(command).exit_code == 0 }

fn file(name: Str) -> List<u8> { read_file_bytes(name) else panic("there's no such drive") }

fn damage(name: Str, numbers: [Int]) {
  main_host().edit_disk(disk => {
    for number in numbers {
      disk.files[name][(3 + number) * 4096..(4 + number) * 4096].fill(0)
    }
  })
}

fn lose(numbers: [Int]) {
  damage("a", numbers)
  damage("b", numbers)
  for number in numbers { expect run_command("a b get {number}").exit_code == 1 }
}

fn lines(drives: Str = "a b") -> List<Text> {
  run_command("{drives} health").stdout.lines().map(line => copy line)
}

fn in_doubt(drives: Str = "a b") -> Text {
  lines(drives).last()?.strip_prefix("pages in doubt: ") else panic("there's no such line")
}

test "health reports each drive in the order given, and writes nothing" with scenarios {
  with_store(() => {
    lose([3, 17, 18, 19])
    damage("b", [1, 5])
    damage("a", [6])
    for number in [1, 5, 6] { succeed("a b get {number}") }

    was = (file("a"), file("b"))
    expect run_command("b a health") == CommandResult {
      exit_code: 1,
      stdout: """
        last check: never
        b: 2 damaged pages mended
        a: 1 damaged page mended
        pages in doubt: 3, 17-19

        """,
    }

    expect (file("a"), file("b")) == was
  })
}

fn set_mode(path: Path, mode: Int) {
  main_host().edit_disk(disk => {
    with Fs, Disk, FileInfo, FileControl = edit disk {
      file_details.chmod(path, mode) catch _ { panic("there's no such drive") }
    }
  })
}

test "a drive may be away or read-only, but with neither there's no report" with scenarios {
  with_store(() => {
    set_mode("b", 0o444)
    expect lines("gone b")[1..3] == ["gone: away", "b: 0 damaged pages mended, read-only"]
    neither = run_command("c d health")
    expect neither.exit_code == 1 and neither.stdout == ""
  })
}

test "a page stays listed through damage, absences and a new drive, until it's written"
    with scenarios {
  with_store(() => {
    lose([3, 4])
    damage("a", [3, 9])
    damage("b", [3])
    expect in_doubt() == "3-4" and in_doubt("a gone") == "3-4"

    succeed("b gone put 4 counted")
    expect in_doubt() == "3" and in_doubt("a gone") == "3-4"

    remove_file("a")
    _ = run_command("a b replace")
    expect in_doubt("a gone") == "3"
    succeed("a b put 3 counted")
    expect in_doubt() == "none"
  })
}

test "more pages in doubt than the header has room for are all listed" with scenarios {
  scenarios.run(main.main, autostart: false, () => {
    succeed("a b create --pages 130")
    numbers = List.filled_by(65, at => 2 * at)
    damage("a", numbers)
    damage("b", numbers)
    expect run_command("a b scrub").exit_code == 1
    expect in_doubt() == numbers.map(number => "{number}").join(", ")
  })
}

test "an older store has never been checked, and its pages in doubt are found" with scenarios {
  with_store(() => {
    lose([3, 19])
    damage("a", [5])
    expect run_command("a b scrub").exit_code == 1
    for name in ["a", "b"] { write_file(name, bench.without_logbook(file(name))) }
    if each(false, true) { succeed("a b put 7 x") }
    expect lines() == [
      "last check: never",
      "a: 0 damaged pages mended",
      "b: 0 damaged pages mended",
      "pages in doubt: 3, 19",
    ]
  })
}

test "health doesn't wait for serve, even to ask which drive to keep" with scenarios {
  with_store(() => {
    succeed("b gone put 1 there")
    server = start_command("a gone serve")
    server.type_text("put 1 here\n")
    wait(1s)
    expect start_command("a gone health").wait_for_exit(1s) == 1
    asking = start_command("a b health")
    expect asking.wait_for_exit(1s) == 3 and asking.stderr().contains("Which should be kept?")
  })
}

test "edits that go on while health reads never look like trouble" with scenarios {
  with_store(() => {
    lose([19])
    succeed("a gone put 0 away")
    set_disk_fault(:slow(20ms))
    server = start_command("a b serve")
    server.type_text(List.filled_by(9, at => "put {2 * at} edited\n").join(""))
    drives = each("a b", "b a")
    for _ in 0..12 {
      ran = run_command("{drives} health")
      expect ran.exit_code == 1 and ran.stderr == "" and ran.stdout.ends_with("doubt: 19\n")
    }
  })
}

fn last_check(drives: Str = "a b") -> Text {
  lines(drives)[0].strip_prefix("last check: ") else panic("there's no such line")
}

test "a scrub counts as a check for 30 days, and a time in the future as none" with scenarios {
  with_store(() => {
    status = run_command("a b status")
    succeed("a b scrub")
    expect run_command("a b status") == status

    (time, age, exit_code) = each(
      (0s, "0 days ago", 0),
      (day - 1m, "0 days ago", 0),
      (day, "1 day ago", 0),
      (30 * day - 1m, "29 days ago", 0),
      (30 * day, "30 days ago", 1),
      (1000 * day, "1000 days ago", 1),
      (-1m, "never", 1),
    )

    move_clock(time)
    expect last_check() == age and run_command("a b health").exit_code == exit_code
    succeed("a b scrub")
    expect last_check() == "0 days ago"
  })
}

type Trouble = away | read_only | page_in_doubt

test "a recent check isn't enough for health to succeed" with scenarios {
  with_store(() => {
    succeed("a b scrub")
    name = each("a", "b")
    match each(Trouble.all) {
      :away => remove_file(name)
      :read_only => set_mode(if name == "a" { "a" } else { "b" }, 0o444)
      :page_in_doubt => lose([3])
    }

    expect last_check() == "0 days ago" and run_command("a b health").exit_code == 1
  })
}

test "a scrub that meets a page in doubt counts, but one with a read-only drive doesn't"
    with scenarios {
  with_store(() => {
    lose([3])
    is_read_only = each(false, true)
    if is_read_only { set_mode("b", 0o444) }
    expect run_command("a b scrub").exit_code == 1
    expect last_check() == if is_read_only { "never" } else { "0 days ago" }
  })
}

test "a check outlasts an absence, but not an old copy or a new drive" with scenarios {
  with_store(() => {
    succeed("a b scrub")
    backup = file("b")
    succeed("a gone put 1 away")
    succeed("a b resync")
    expect last_check() == "0 days ago"

    if each(false, true) {
      write_file("b", backup)
      expect last_check() == "never"
      succeed("a b resync")
    } else {
      remove_file("b")
      succeed("a b replace")
    }

    expect ["a b", "a gone", "b gone"].all(drives => last_check(drives) == "never")
  })
}

test "a copy from before a check doesn't pass for checked, though it's in step" with scenarios {
  with_store(() => {
    backup = file("b")
    succeed("a b scrub")
    write_file("b", backup)
    expect last_check() == "never" and last_check("b a") == "never"
  })
}
