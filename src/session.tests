import server/scenarios {
  CommandResult, becomes_true, day, kill, main_host, move_clock, power_loss, remove_file,
  run_command, set_disk_fault, start_command, wait, write_file,
}
import ./bench { block_size, offset_of, spare_at }
import ./machine { Sample, are_pages_identical, damage, file, set_mode, with_store }
import ./main

const sample = Sample { options: "--pages 20 --region-pages 1" }

fn cut_in_place(name: Str, size: Int) {
  main_host().edit_disk(disk => { disk.files[name].truncate(size) })
}

fn serve_on_b_alone(input: Str) {
  expect run_command("gone b serve", input: input).exit_code == 0
}

test "each line gets one answer" with scenarios {
  with_store(sample, () => {
    input = [
      `put 1 gauze\n120 \xff`,
      "get 1\r",
      "put 1",
      "get 1",
      "status",
      "get 20",
      "get x",
      "get 4294967296",
      "set 1 gauze",
      "",
      `put 1 \q`,
      "put 1 {"x".repeat(4065)}",
      "put 2 gauze 1",
    ].join("\n")
    expect run_command("a b serve", input: input).stdout.lines() == [
      "ok",
      `ok gauze\n120 \xff`,
      "ok",
      "ok ",
      "ok mirrored",
      "error the store's pages are numbered from 0 to 19",
      "error expected put PAGE TEXT, get PAGE, status, health or scrub",
      "error expected put PAGE TEXT, get PAGE, status, health or scrub",
      "error expected put PAGE TEXT, get PAGE, status, health or scrub",
      "error expected put PAGE TEXT, get PAGE, status, health or scrub",
      `error a backslash has to start \\, \n or \xHH`,
      "error a page holds at most 4064 bytes",
      "error the last line has no newline",
    ]
    expect run_command("a b status").exit_code == 0
  })
}

test "a page that's in doubt is refused until it's written again" with scenarios {
  with_store(sample, () => {
    expect run_command("a b put 1 'gauze 120'") == CommandResult {}
    serve_on_b_alone("put 1 gauze 90\n")
    var damaged = file("b")
    damaged[spare_at..offset_of(2)].fill(0)  // The spare block goes too.
    write_file("b", damaged)
    expect run_command("a b serve", input: "get 1\nput 1 gauze 80\nget 1\n").stdout.lines() == [
      "error the latest contents of page 1 were lost, so it has to be written again",
      "ok",
      "ok gauze 80",
    ]
  })
}

test "edits are answered while a resync reports its progress" with scenarios {
  with_store(sample, () => {
    serve_on_b_alone(List.filled_by(20, number => "put {number} away\n").join(""))
    set_disk_fault(:slow(100ms))
    server = start_command("a b serve")
    server.type_text("put 0 early\nput 19 late\nget 10\n")
    expect becomes_true(1m, () => server.stdout() == "ok\nok\nok away\n")
    expect server.stderr().contains("(1 of 20 regions)") and not server.stderr().contains("100%")

    server.close_input()
    expect server.wait_for_exit(1m) == 0
    expect server.stderr().contains("100%") and are_pages_identical()
    expect run_command("a gone serve", input: "get 0\nget 10\nget 19\n").stdout
      == "ok early\nok away\nok late\n"
  })
}

test "the status says how much of a resync is left" with scenarios {
  with_store(sample, () => {
    serve_on_b_alone(List.filled_by(20, number => "put {number} away\n").join(""))
    set_disk_fault(:slow(100ms))
    served = run_command("a b serve", input: "status\n")
    count = served.stdout.strip_prefix("ok resyncing, ")?.strip_suffix(" of 20 regions left\n")
    expect count?.to_int() is some(left) and 0 < left < 20
  })
}

test "marks are cleared a few seconds after the last edit" with scenarios {
  with_store(sample, () => {
    server = start_command("a b serve")
    server.type_text("put 3 one\n")
    is_quiet = each(false, true)
    wait(if is_quiet { 11s } else { 4s })
    kill()
    expect server.stdout() == "ok\n"
    expect run_command("a b status").stdout
      .ends_with(if is_quiet { "the drives are in step\n" } else { "1 of 20 regions to compare\n" })
  })
}

test "a drive that leaves and returns catches up with nobody's help" with scenarios {
  with_store(sample, () => {
    server = start_command("a b serve")
    wait(1s)
    unplugged = file("a")
    remove_file("a")
    wait(6s)
    server.type_text("put 3 meanwhile\nstatus\n")
    wait(1s)
    write_file("a", unplugged)
    wait(6s)
    server.type_text("status\n")
    wait(1s)
    expect server.stdout() == "ok\nok one drive\nok mirrored\n" and are_pages_identical()
    expect server.stderr().contains("copying 1 of 20 regions to a")
  })
}

test "a file that's cut short while the session has it is mended" with scenarios {
  with_store(sample, () => {
    if each(false, true) { serve_on_b_alone("put 0 x\n") }  // So another resync has just ended.
    server = start_command("a b serve")
    server.type_text("put 10 saline 4\n")
    wait(1s)
    short = each("a", "b")
    cut_in_place(short, each(0, offset_of(2)))
    server.type_text("status\nput 19 x\n")
    wait(1s)
    server.close_input()
    expect server.wait_for_exit(1m) == 0
    expect server.stdout() == "ok\nok resyncing, 20 of 20 regions left\nok\n"
    expect run_command("a b status").exit_code == 0 and are_pages_identical()
    expect run_command("{short} gone get 10").stdout == "saline 4"
  })
}

test "a file that's cut at any moment of a resync is whole once one succeeds" with scenarios {
  run_as_written()
  with_store(sample, () => {
    serve_on_b_alone("put 18 one\nput 19 two\n")
    set_disk_fault(:slow(100ms))
    resyncing = start_command("a b resync")
    wait(50ms + 100ms * each(0..40))
    cut_in_place("a", offset_of(2))
    _ = resyncing.wait_for_exit(5m)
    set_disk_fault(:ok)
    expect run_command("a b resync").exit_code == 0 and are_pages_identical()
  })
}

test "a drive is taken back even if the status is asked for again and again" with scenarios {
  with_store(sample, () => {
    away = each("a", "b")
    main_host().edit_disk(disk => { disk.denied = [away] })
    server = start_command("a b serve")
    server.type_text("put 3 meanwhile\n")
    wait(1s)
    main_host().edit_disk(disk => { disk.denied = [] })
    for _ in 0..2 {
      expect run_command("a b status").stderr.ends_with("another program is using the store\n")
    }

    expect server.stderr().contains("resync: done") and are_pages_identical()
  })
}

test "a drive is replaced while the session goes on" with scenarios {
  with_store(sample, () => {
    remove_file("b")
    server = start_command("a b serve")
    server.type_text("put 3 one\n")
    wait(1s)
    expect run_command("a b get 3").stderr.ends_with("another program is using the store\n")
    expect run_command("a b replace").exit_code == 0
    expect becomes_true(1m, () => server.stderr().contains("resync: done"))
    expect are_pages_identical()
  })
}

test "replace fails if the session won't fill a drive of that name" with scenarios {
  with_store(sample, () => {
    remove_file("b")
    _server = start_command("a b serve")
    wait(1s)
    expect start_command("a c replace").wait_for_exit(5m) == 1
  })
}

test "beside a session, replace succeeds just when the new drive gets filled" with scenarios {
  run_as_written()
  with_store(sample, () => {
    (survivor, dead) = each(("a", "b"), ("b", "a"))
    unplugged = file(dead)
    remove_file(dead)
    server = start_command("a b serve")
    server.type_text("put 3 one\n")
    wait(1s)

    // After a last sign of life, the session doesn't look for the drive for a minute.
    if each(false, true) {
      write_file(dead, unplugged)
      wait(5s)
      remove_file(dead)
    }

    if each(false, true) { set_disk_fault(:slow(200ms)) }
    name = each(dead, "c")
    exit_code = start_command("{name} {survivor} replace").wait_for_exit(5m)
    is_filled = becomes_true(2m, () => file(name)[offset_of(0)..] == file(survivor)[offset_of(0)..])
    expect is_filled == (name == dead) and exit_code == if is_filled { 0 } else { 1 }
  })
}

test "the session stops and asks if the drive that returns was changed too" with scenarios {
  with_store(sample, () => {
    serve_on_b_alone("put 1 there\n")
    elsewhere = file("b")
    remove_file("b")
    server = start_command("a b serve")
    server.type_text("put 1 here\n")
    wait(1s)
    write_file("b", elsewhere)
    expect server.wait_for_exit(1m) == 3 and server.stderr().contains("Which should be kept?")
  })
}

test "whatever fails during a resync, each edit that was answered is kept" with scenarios {
  with_store(sample, () => {
    serve_on_b_alone("put 0 old\nput 1 old\nput 2 old\n")
    leader = file("b")
    served = simulate(() => run_command("a b serve", input: "put 2 new\nput 0 new\n"))

    // If b couldn't be opened, the edits went to a alone, and the store has to ask. It may also
    // have to if the run ended after a had recorded an edit, and before it could answer.
    was_begun =
      served.exit_code != 0 and run_command("a b status").stdout.count("changed by itself") == 2
    if file("b") == leader and (was_begun or not served.stdout.is_empty()) {
      expect run_command("a b resync").exit_code == 3
      return
    }

    expect run_command("a b resync").exit_code == 0 and are_pages_identical()
    for at, number in [2, 0, 1] {
      found = run_command("a b get {number}").stdout
      answered = served.stdout.count("ok\n")
      expect found == (if at < answered { "new" } else { "old" })
        or (found == "new" and at == answered and number != 1)
    }
  })
}

fn health() -> Text { run_command("a b health").stdout }

fn is_checked() -> Bool { health().starts_with("last check: 0 days ago\na:") }

fn percent_checked() -> Int {
  line = copy health().lines()[1]
  line.strip_prefix("check under way: ")?.strip_suffix("%")?.to_int() else panic("there's no check")
}

test "damage that nobody reads is mended before the other drive dies" with scenarios {
  with_store(sample, () => {
    expect run_command("a b put 3 'gauze 120'") == CommandResult {}
    damage("b", [3])
    server = start_command("a b serve")
    wait(1s)
    expect run_command("a b health") == CommandResult {
      stdout: """
        last check: 0 days ago
        a: 0 damaged pages mended
        b: 1 damaged page mended
        pages in doubt: none

        """,
    }

    server.close_input()
    expect server.wait_for_exit(1m) == 0 and server.stderr() == ""
    expect run_command("gone b get 3").stdout == "gauze 120"
  })
}

test "a check is due once the last is older than the period, unless that's 0" with scenarios {
  with_store(sample, () => {
    expect run_command("a b serve --check-every -1").exit_code == 2
    expect run_command("a b scrub").exit_code == 0
    damage("a", [3])
    (option, time, is_due) = each(
      ("", 7 * day - 1m, false),
      ("", 7 * day, true),
      ("", -day, true),
      ("--check-every 3600", 59m, false),
      ("--check-every 3600", 1h, true),
      ("--check-every 2", 0s, true),
      ("--check-every 0", 100 * day, false),
    )

    _server = start_command("a b serve {option}")
    wait(1s)
    move_clock(time)
    wait(6s)
    expect are_pages_identical() == is_due
  })
}

// Each page then takes a second to mend.
fn make_checks_slow() {
  damage("b", List.filled_by(20, number => number))
  set_disk_fault(:slow(125ms))
}

test "edits are answered during a check, which stops with the input and goes on later"
    with scenarios {
  with_store(sample, () => {
    make_checks_slow()
    server = start_command("a b serve")
    server.type_text("put 19 ahead\nput 0 behind\n")
    expect becomes_true(10s, () => server.stdout() == "ok\nok\n")
    server.close_input()
    expect server.wait_for_exit(5s) == 0
    done = percent_checked()
    expect 0 < done < 50

    _ = start_command("a b serve --check-every 0")
    wait(1m)
    kill()
    expect percent_checked() == done

    damage("a", [1])  // This has been checked already, and so isn't found.
    _ = start_command("a b serve")
    expect becomes_true(1m, is_checked)
    kill()
    expect health().contains("a: 0 damaged")
    expect run_command("a b serve", input: "get 0\nget 19\n").stdout == "ok behind\nok ahead\n"
  })
}

test "a kill loses less than 10 s of a check, or of its counts" with scenarios {
  with_store(sample, () => {
    make_checks_slow()
    _server = start_command("a b serve")
    wait(each(13s, 16s, 19s))
    kill()
    mended =
      List.filled_by(20, at => offset_of(at)).count(at => file("b")[at..at + 8] != [u8(0); 8])
    saved = percent_checked() / 5
    expect mended - 10 < saved <= mended and saved > 0
    expect health().contains("b: {saved} damaged pages")
  })
}

test "a whole scrub ends a check that was under way" with scenarios {
  with_store(sample, () => {
    make_checks_slow()
    expect run_command("a b serve").exit_code == 0 and percent_checked() < 100
    expect run_command("a b scrub").exit_code == 0 and is_checked()
  })
}

test "a resync goes before a check" with scenarios {
  with_store(sample, () => {
    serve_on_b_alone(List.filled_by(20, number => "put {number} away\n").join(""))
    set_disk_fault(:slow(500ms))
    server = start_command("a b serve")
    expect becomes_true(1m, () => server.stderr().contains("(18 of 20 regions)"))
    expect health().starts_with("last check: never\na:")
    expect becomes_true(1m, is_checked)
  })
}

test "a check waits while a drive is away or read-only, and writes nothing" with scenarios {
  with_store(sample, () => {
    damage("a", [3])
    was = (file("a"), file("b"))
    is_away = each(false, true)
    if is_away { remove_file("b") } else { set_mode("b", 0o444) }
    _server = start_command("a b serve")
    wait(2m)
    expect file("a") == was.0

    if is_away { write_file("b", was.1) } else { set_mode("b", 0o644) }
    expect becomes_true(10s, is_checked) and are_pages_identical()
  })
}

test "a drive that leaves in the middle of a check is no cause for a question" with scenarios {
  with_store(sample, () => {
    make_checks_slow()
    server = start_command("a b serve")
    wait(2s + 250ms * each(0..5))
    (away, stayed) = each(("a", "b"), ("b", "a"))
    main_host().edit_disk(disk => { disk.denied = [away] })
    wait(20s)
    main_host().edit_disk(disk => { disk.denied = [] })
    kill()
    expect server.stderr().contains("going on without it") and not is_checked()

    expect run_command("{away} gone put 19 elsewhere").exit_code == 0
    _ = start_command("{stayed} {away} serve")
    expect becomes_true(1m, is_checked) and are_pages_identical()
  })
}

test "the scrub request checks the drives, and the health request reports it" with scenarios {
  scenarios.run(main.main, autostart: false, () => {
    counts = "a: 0 damaged pages mended; b: 0 damaged pages mended"
    unchecked = "last check: never\na: 0 damaged pages mended"
    expect run_command("a b create --pages 200").exit_code == 0
    expect run_command("a b health") == CommandResult {
      exit_code: 1,
      stdout: "{unchecked}\nb: 0 damaged pages mended\npages in doubt: none\n",
    }

    input = "put 3 gauze 120\nhealth\nscrub\nput 199 tape 3\nget 3\n"
    expect run_command("a b serve --check-every 0", input: input) == CommandResult {
      stdout: "ok\nok last check: never; {counts}; pages in doubt: none\nok\nok\nok gauze 120\n",
    }

    expect run_command("b a health") == CommandResult {
      stdout: """
        last check: 0 days ago
        b: 0 damaged pages mended
        a: 0 damaged pages mended
        pages in doubt: none

        """,
    }

    expect run_command("a gone serve", input: "put 3 gauze 90\nhealth\n").stdout.lines() == [
      "ok",
      "ok last check: 0 days ago; a: 0 damaged pages mended; gone: away; pages in doubt: none",
    ]
    expect run_command("a b serve", input: "get 3\nhealth\n").stdout
      == "ok gauze 90\nok last check: 0 days ago; {counts}; pages in doubt: none\n"

    expect run_command("a c replace").exit_code == 0
    expect run_command("a c health") == CommandResult {
      exit_code: 1,
      stdout: "{unchecked}\nc: 0 damaged pages mended\npages in doubt: none\n",
    }
  })
}

test "the scrub request is answered at once, and goes on with a check that's under way"
    with scenarios {
  with_store(sample, () => {
    make_checks_slow()
    expect run_command("a b serve").exit_code == 0
    done = percent_checked()
    move_clock(day)
    server = start_command("a b serve --check-every 0")
    server.type_text("health\nscrub\n")
    expect becomes_true(1s, () => server.stdout().ends_with("none\nok\n"))
    expect server.stdout().starts_with("ok last check: never; check under way: {done}%; a: ")

    server.close_input()
    expect server.wait_for_exit(1m) == 0 and are_pages_identical()
    expect health().starts_with("last check: 1 day ago\na:")
  })
}

test "the scrub request needs two drives that can be written" with scenarios {
  with_store(sample, () => {
    is_away = each(false, true)
    if is_away { remove_file("b") } else { set_mode("b", 0o444) }
    edits = each("", "put 1 x\n")  // An edit drops a read-only drive.
    served = run_command("a b serve", input: "{edits}scrub\nhealth\n")
    need = if edits == "" { "" } else { ", needs resync" }
    b_line = if is_away { "b: away" } else { "b: 0 damaged pages mended{need}, read-only" }
    expect served.exit_code == 0
      and served.stdout.lines().last_items(2) == [
        "error a check needs two drives that can be written",
        "ok last check: never; a: 0 damaged pages mended; {b_line}; pages in doubt: none",
      ]
  })
}

test "a check that was asked for is finished at the end, if its drive is back" with scenarios {
  with_store(sample, () => {
    make_checks_slow()
    server = start_command("a b serve --check-every 0")
    server.type_text("scrub\n")
    wait(3s)
    main_host().edit_disk(disk => { disk.denied = ["b"] })
    wait(3s)
    is_back = each(false, true)
    if is_back {
      main_host().edit_disk(disk => { disk.denied = [] })
    }

    server.close_input()
    expect server.wait_for_exit(1m) == 0 and is_checked() == is_back
  })
}

test "whatever fails during a check, no edit is undone and no question is asked" with scenarios {
  with_store(sample, () => {
    expect run_command("a b put 3 old") == CommandResult {}
    damage("a", [3])
    damage("b", [5])
    served = simulate(() => run_command("a b serve", input: "scrub\nput 5 new\n"))
    power_loss()
    if is_checked() {
      expect file("a")[offset_of(3)..offset_of(4)] == file("b")[offset_of(3)..offset_of(4)]
    }

    // If b, left alone, marked its damaged page and never wrote it, a's copy looks stale (rule 3).
    is_lost = run_command("b gone status").stdout.contains("changed by itself")
      and not file("b").contains("new\0\0\0\0\0")
      and file("b")[offset_of(5)..offset_of(6)] == [u8(0); block_size]
    expect run_command("a b scrub").exit_code == (if is_lost { 1 } else { 0 })
      and are_pages_identical()
    expect health().ends_with(if is_lost { "doubt: 5\n" } else { "doubt: none\n" })
    expect run_command("a b get 3").stdout == "old"
    if served.stdout.lines() is [_, "ok"] { expect run_command("a b get 5").stdout == "new" }
  })
}

test "damage that a lone drive found is mended once the other is back" with scenarios {
  with_store(sample, () => {
    expect run_command("a b scrub").exit_code == 0
    damage("a", [3])
    main_host().edit_disk(disk => { disk.denied = ["b"] })
    server = start_command("a b serve --check-every 0")
    server.type_text("get 3\n")
    wait(1s)
    main_host().edit_disk(disk => { disk.denied = [] })
    due = run_command("a b health")
    expect due.exit_code == 1 and due.stdout.contains("a: 0 damaged pages mended, needs resync\n")

    wait(6s)
    expect run_command("a b health").exit_code == 0 and are_pages_identical()
  })
}

test "an edit during a resync doesn't put its region in doubt if the leader dies" with scenarios {
  scenarios.run(main.main, autostart: false, () => {
    expect run_command("a b create --pages 100 --region-pages 4").exit_code == 0
    expect run_command("a b put 1 'gauze 120'") == CommandResult {}
    edits = List.filled_by(20, at => "put {20 + 4 * at} x\n").join("")
    expect run_command("a gone serve", input: edits).exit_code == 0
    set_disk_fault(:slow(100ms))
    server = start_command("a b serve")
    server.type_text("put 2 tape\n")
    expect becomes_true(1m, () => server.stdout() == "ok\n")
    remove_file("a")
    expect server.wait_for_exit(1m) == 1
    set_disk_fault(:ok)

    expect run_command("a b keep b").exit_code == 0
    expect run_command("a b get 1").stdout == "gauze 120"
      and run_command("a b get 2").stdout == "tape"
    expect run_command("a b get 20").stdout == "x" and health().ends_with("-99\n")
  })
}
