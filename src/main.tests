// These tests run the real main on a simulated machine.
import file_details
import server/scenarios {
  CommandResult, check_all_or_nothing, check_concurrent, main_host, power_loss, read_file_bytes,
  remove_file, run_command, set_disk_fault, start_command, wait, write_file,
}
import ./bench { offset_of }
import ./machine {
  Sample, are_pages_identical, cut_short, damage, file, same_disk, set_mode, with_store,
}

const sample = Sample { options: "--pages 7 --region-pages 2", gauze_page: 1 }

fn refusal(exit_code: Int, message: Str) -> CommandResult {
  CommandResult { exit_code, stderr: "mirror: {message}\n" }
}

// Runs the steps with the drive's file gone, and then puts it back.
fn without(name: Str, steps: fn()) {
  saved = file(name)
  remove_file(name)
  steps()
  write_file(name, saved)
}

test "a page comes from an argument or from standard input" with scenarios {
  with_store(sample, () => {
    expect run_command("a b get 1") == CommandResult { stdout: "gauze 120" }
    expect run_command("a b get 0") == CommandResult {}
    fullest = "\n".repeat(4064)
    expect run_command("a b put 6", input: fullest) == CommandResult {}
    expect run_command("b a get 6") == CommandResult { stdout: fullest }
  })
}

test "mistakes are refused" with scenarios {
  with_store(sample, () => {
    too_long = "x".repeat(4065)
    expect run_command("a b put 1", input: too_long)
      == refusal(2, "a page holds at most 4064 bytes")
    expect run_command("a b put 1 {too_long}") == refusal(2, "a page holds at most 4064 bytes")
    expect run_command("a b put 7 x") == refusal(1, "the store's pages are numbered from 0 to 6")
    expect run_command("a b get -1").exit_code == 2
    expect run_command("a a get 1") == refusal(1, "the two drives are the same file")
    expect run_command("c b create --pages 1")
      == refusal(1, "b holds something already. To reuse its name, move it away first")
    expect run_command("c d create --pages 8193 --region-pages 1")
      == refusal(2, "a store has at most 8192 regions")
    expect run_command("c no/d create --pages 1").exit_code == 1
    expect read_file_bytes("c") is none
    expect run_command("c d get 1").stderr.ends_with("neither drive can be used\n")
    expect run_command("a b get 1") == CommandResult { stdout: "gauze 120" }
  })
}

test "asking for help after the page is a mistake" with scenarios {
  with_store(sample, () => {
    expect run_command("a b put 3 {each("-h", "--help")}", input: each("", "gauze 5"))
      == refusal(2, "nothing was saved. Put -- before a TEXT that looks like an option")
    expect run_command("a b get 3") == CommandResult {}

    help =
      run_command(each("a b put -h", "a b put --help", "a b help put", "a b get 3 -h", "--help"))
    expect help.exit_code == 0 and help.stdout.starts_with("usage: mirror") and help.stderr == ""

    expect run_command("a b put 4 -- -h") == CommandResult {}
    expect run_command("a b get 4") == CommandResult { stdout: "-h" }
  })
}

table Word | typed: Str {
  text     | "x"
  help     | "help"
  dash     | "-"
  dashes   | "--"
  short    | "-h"
  letters  | "-hh"
  long     | "--help"
  version  | "--version"
  negative | "-3"
}

type Words = List<Word> where it.size <= 3

test "whatever follows the page, put succeeds only if it saves" (words: Words) with scenarios {
  with_store(sample, () => {
    ran = run_command("a b put 1 {words.map(word => word.typed).join(" ")}", input: "piped")
    is_saved = run_command("a b get 1").stdout != "gauze 120"
    expect ran.stdout == "" and ran.exit_code == if is_saved { 0 } else { 2 }
  })
}

test "edits go on without a drive, with a warning" with scenarios {
  with_store(sample, () => {
    without("a", () => {
      expect run_command("a b put 1 'gauze 90'")
        == CommandResult { stderr: "mirror: drive a is away: no such file or folder\n" }
    })

    expect run_command("a b get 1").stdout == "gauze 90"
  })
}

fn edit_without(name: Str, edits: [Str]) {
  without(
    name,
    () => for each_edit in edits { expect run_command("a b put {each_edit}").exit_code == 0 },
  )
}

test "a resync copies the marked regions, and reports its progress" with scenarios {
  with_store(sample, () => {
    edit_without("a", ["1 one", "6 two"])
    expect run_command("a b resync") == CommandResult {
      stderr: """
        mirror: resync: copying 2 of 4 regions to a
        mirror: resync: 50% (1 of 2 regions)
        mirror: resync: 100% (2 of 2 regions)
        mirror: resync: done, 2 pages differed

        """,
    }

    expect are_pages_identical()
    without("b", () => { expect run_command("a b get 6").stdout == "two" })
    without("b", () => { expect run_command("a b resync").exit_code == 1 })
  })
}

test "any command does a small resync by itself" with scenarios {
  with_store(sample, () => {
    edit_without("b", ["6 two"])
    expect run_command("a b get 1").stdout == "gauze 120"
    expect are_pages_identical()
  })
}

test "a scrub mends damage outside the marks, and reports what it can't" with scenarios {
  with_store(sample, () => {
    damage("a", [1])
    damage("b", [5])
    expect run_command("a b scrub").stderr.ends_with("done, 2 pages differed\n")
    expect are_pages_identical() and run_command("a b get 1").stdout == "gauze 120"

    damage("a", [1])
    damage("b", [1])
    scrubbed = run_command("a b scrub")
    expect scrubbed.exit_code == 1 and scrubbed.stderr.contains("page 1 is in doubt")
    expect run_command("a b get 1")
      == refusal(1, "the latest contents of page 1 were lost, so it has to be written again")
    expect run_command("a b get 1 --salvage") == CommandResult {}
  })
}

test "a drive that has been cut short isn't called in step, and a resync mends it" with scenarios {
  with_store(sample, () => {
    cut_short("b", offset_of(1))
    expect run_command("a b status") == CommandResult {
      stderr: same_disk,
      exit_code: 1,
      stdout: """
        a: 7 pages, generation 3, no marks
        b: 7 pages, generation 3, no marks, cut short
        resync needed: 4 of 4 regions to compare

        """,
    }

    resynced = run_command("a b resync")
    expect resynced.exit_code == 0 and resynced.stderr.ends_with("done, 6 pages differed\n")
    without("a", () => { expect run_command("a b get 1").stdout == "gauze 120" })
  })
}

test "whichever drive is cut short and wherever, a resync leaves two whole ones" with scenarios {
  with_store(sample, () => {
    for number in [5, 6] {
      expect run_command("a b put {number} 'tape 3'") == CommandResult {}
    }

    // Either drive may lead, or neither. What's cut off is never in the region that's marked.
    away = each("a", "b", "neither")
    if away != "neither" { edit_without(away, ["0 meanwhile"]) }
    cut_short(each("a", "b"), each(offset_of(2), offset_of(5) + 100, offset_of(7) - 1))
    expect run_command("a b status").exit_code == 1
    expect run_command("a b {each("resync", "serve")}").exit_code == 0
    expect are_pages_identical() and run_command("a b status").exit_code == 0
    expect [1, 5, 6].map(number => run_command("a b get {number}").stdout)
      == ["gauze 120", "tape 3", "tape 3"]
  })
}

test "a whole page of a short drive mends the other's damaged copy" with scenarios {
  with_store(sample, () => {
    expect run_command("a b put 2 'tape 3'") == CommandResult {}
    expect run_command("a b put 6 x") == CommandResult {}
    cut_short("b", offset_of(3) + 1696)  // This is in page 3, which shares a region with page 2.
    damage("a", [2])
    expect run_command("a b get 2").stdout == "tape 3"
    expect run_command("a gone get 2").stdout == "tape 3"
  })
}

test "an edit past the end of a short drive that leads doesn't hide its gap" with scenarios {
  with_store(sample, () => {
    expect run_command("a b put 4 'saline 4'") == CommandResult {}
    edit_without("a", ["1 x"])
    cut_short("b", offset_of(2) + 576)
    expect run_command("a b put 6 x").exit_code == 0
    expect run_command("a b resync").exit_code == 0 and run_command("a b status").exit_code == 0
    expect run_command("b gone get 4").stdout == "saline 4"
  })
}

test "a short drive that's alone can be read, and edited once it has a partner" with scenarios {
  with_store(sample, () => {
    cut_short("b", offset_of(6))
    remove_file("a")
    was = read_file_bytes("b")
    refused = run_command("a b put 1 x")
    expect refused.exit_code == 1 and refused.stderr.contains("Reconnect the other drive")
    expect run_command("a b serve", input: "put 1 x\nget 1\n").stdout.lines()
      == ["error {Problem.cut_short("b").message()}", "ok gauze 120"]
    expect read_file_bytes("b") == was

    expect run_command("a b replace").stderr.ends_with("with 1 page in doubt\n")
    expect run_command("a b put 6 x") == CommandResult {}
    expect run_command("a b status").exit_code == 0
  })
}

test "whatever fails during a resync, the next one finishes it" with scenarios {
  with_store(sample, () => {
    edit_without("a", ["1 one", "6 two"])
    interrupted = simulate(() => run_command("a b resync"))
    if interrupted.exit_code != 0 { expect run_command("a b resync").exit_code == 0 }
    power_loss()
    expect are_pages_identical()
    expect run_command("a b get 1").stdout == "one" and run_command("a b get 6").stdout == "two"
  })
}

test "another command edits the store in the middle of a long resync" with scenarios {
  scenarios.run(main, autostart: false, () => {
    expect run_command("a b create --pages 40 --region-pages 1")
      == CommandResult { stderr: same_disk }
    backup = read_file_bytes("a") else []
    expect run_command("a b put 30 one") == CommandResult {}
    write_file("a", backup)

    set_disk_fault(:slow(100ms))
    resyncing = start_command("a b resync")
    wait(500ms)
    expect run_command("a b put 0 two").exit_code == 0
    expect run_command("a b put 39 three").exit_code == 0
    expect resyncing.exit_code() is none
    expect resyncing.wait_for_exit(1m) == 0
    expect are_pages_identical()
    expect [0, 30, 39].map(number => run_command("a b get {number}").stdout)
      == ["two", "one", "three"]
  })
}

test "the status says what a resync would do" with scenarios {
  with_store(sample, () => {
    expect run_command("a b status") == CommandResult {
      stderr: same_disk,
      stdout: """
        a: 7 pages, generation 3, no marks
        b: 7 pages, generation 3, no marks
        the drives are in step

        """,
    }

    without("a", () => {
      expect run_command("a b status").stdout.contains("running on one drive")
    })

    edit_without("a", ["0 one", "3 two", "6 three"])
    expect run_command("a b status") == CommandResult {
      stderr: same_disk,
      exit_code: 1,
      stdout: """
        a: 7 pages, generation 3, no marks
        b: 7 pages, generation 3, changed by itself, with marks on pages 0-3, 6
        resync needed: 3 of 4 regions to copy from b to a

        """,
    }
  })
}

const advice = "copy the file to a working drive"

test "a read-only drive with the latest edits shows its pages, and refuses an edit" with scenarios {
  with_store(sample, () => {
    edit_without("b", ["1 'gauze 90'"])
    set_mode("a", 0o444)
    was = (read_file_bytes("a"), read_file_bytes("b"))
    drives = each("a b", "b a", "a gone")
    expect run_command("{drives} get 1").stdout == "gauze 90"
    for command in ["put 1 x", "resync", "scrub"] {
      refused = run_command("{drives} {command}")
      expect refused.exit_code == 1 and refused.stderr.contains(advice)
    }

    served = run_command("{drives} serve", input: "put 1 x\nget 1\nstatus\n")
    expect served.exit_code == 0
      and served.stdout.lines() is [refusal, "ok gauze 90", status]
      and refusal.starts_with("error ")
      and refusal.contains(advice)
      and status.contains(advice)

    report = run_command("{drives} status")
    expect report.exit_code == 1 and report.stdout.contains(advice)
    expect (read_file_bytes("a"), read_file_bytes("b")) == was

    write_file("c", was.0 else [])
    expect run_command("c b resync").exit_code == 0
    expect run_command("b gone get 1").stdout == "gauze 90"
  })
}

test "a read-only drive with nothing to add isn't called in step" with scenarios {
  with_store(sample, () => {
    set_mode("b", 0o444)
    expect run_command("a b status") == CommandResult {
      stderr: same_disk,
      exit_code: 1,
      stdout: """
        a: 7 pages, generation 3, no marks
        b: 7 pages, generation 3, no marks, read-only
        b is read-only, so edits go only to a: copy the file to a working drive, or replace it

        """,
    }

    expect run_command("a b serve", input: "status\n").stdout == "ok one drive\n"
    expect run_command("a b put 1 x") == CommandResult {
      stderr: "mirror: a drive has failed, so going on without it: b: the disk is read-only\n",
    }
  })
}

fn split() {
  edit_without("b", ["1 'gauze 90'"])
  edit_without("a", ["6 'tape 3'"])
}

test "if both drives were changed, every command stops and asks" with scenarios {
  with_store(sample, () => {
    split()
    was = (read_file_bytes("a"), read_file_bytes("b"))
    expect run_command("a b {each("get 0", "put 0 x", "resync", "scrub", "health")}")
      == refusal(3, """
        the store needs a decision before it can go on
        a: 7 pages, generation 3, changed by itself, with marks on pages 0-1
        b: 7 pages, generation 3, changed by itself, with marks on pages 6
        stopped: both drives were changed while apart. Which should be kept?
          to see the pages that differ: mirror a b diff
          to keep a and overwrite b: mirror a b keep a
          to keep b and overwrite a: mirror a b keep b
        """)
    expect run_command("a b status").exit_code == 3
    expect run_command("a b diff").stdout == """
      page 1
        a: "gauze 90"
        b: "gauze 120"
      page 6
        a: ""
        b: "tape 3"

      """
    expect (read_file_bytes("a"), read_file_bytes("b")) == was
  })
}

fn pages_1_and_6() -> List<Text> { [1, 6].map(number => run_command("a b get {number}").stdout) }

test "the differences include damaged pages, and need both drives" with scenarios {
  with_store(sample, () => {
    split()
    damage("b", [0])
    expect run_command("a b diff").stdout.starts_with("page 0\n  a: \"\"\n  b: damaged\npage 1\n")
    without("b", () => {
      expect run_command("a b diff") == refusal(1, "that needs both drives")
    })
  })
}

test "the drive that's kept overwrites the other" with scenarios {
  with_store(sample, () => {
    split()
    expect run_command("a b keep c") == refusal(1, "c isn't one of the drives that are there")
    without("a", () => { expect run_command("a b keep b").exit_code == 1 })
    kept = each("a", "b")
    expect run_command("a b keep {kept}").exit_code == 0
    expect run_command("a b status").exit_code == 0 and are_pages_identical()
    expect pages_1_and_6() == if kept == "a" { ["gauze 90", ""] } else { ["gauze 120", "tape 3"] }
  })
}

test "a session's lone edits show in status and diff, until the other drive is kept"
    with scenarios {
  with_store(Sample { ..sample, gauze_page: none }, () => {
    input = "put 1 gauze 90\r\nput 6 tape 3\nput 6\nget 1\nget 6\nstatus\nput 2 saline 1"
    served = run_command("a gone serve", input: input)
    expect served.exit_code == 0
      and served.stdout
        == "ok\nok\nok\nok gauze 90\nok \nok one drive\nerror the last line has no newline\n"

    a_line = "a: 7 pages, generation 1, changed by itself, with marks on pages 0-1, 6"
    due = run_command("b a status")
    expect due.exit_code == 1
      and due.stdout.lines() == [
        "b: 7 pages, generation 1, no marks",
        a_line,
        "resync needed: 2 of 4 regions to copy from a to b",
      ]

    alone = run_command("b gone put 3", input: "gloves 40\n")
    expect alone.exit_code == 0 and alone.stdout == "" and alone.stderr.contains("away")
    stopped = run_command("a b status")
    expect stopped.exit_code == 3
      and stopped.stdout.lines() == [
        a_line,
        "b: 7 pages, generation 1, changed by itself, with marks on pages 2-3",
        "stopped: both drives were changed while apart. Which should be kept?",
        "  to see the pages that differ: mirror a b diff",
        "  to keep a and overwrite b: mirror a b keep a",
        "  to keep b and overwrite a: mirror a b keep b",
      ]

    expect run_command("a b diff").stdout.lines()
      == ["page 1", `  a: "gauze 90"`, `  b: ""`, "page 3", `  a: ""`, `  b: "gloves 40\n"`]
    kept = run_command("a b keep b")
    expect kept.exit_code == 0 and kept.stdout == "" and kept.stderr.contains("copying")
    expect run_command("a gone serve", input: "get 1\nget 3\n").stdout == "ok \nok gloves 40\\n\n"
  })
}

test "whatever fails while a drive is kept, the other never wins" with scenarios {
  with_store(sample, () => {
    split()
    interrupted = simulate(() => run_command("a b keep b"))
    read = run_command("a b get 6")
    expect read.stdout == "tape 3" or (read.exit_code == 3 and interrupted.exit_code != 0)
    expect run_command("a b keep b").exit_code == 0
    power_loss()
    expect are_pages_identical() and pages_1_and_6() == ["gauze 120", "tape 3"]
  })
}

test "a drive that's merely stale can't be kept" with scenarios {
  with_store(sample, () => {
    edit_without("a", ["1 'gauze 90'"])
    expect run_command("a b keep a")
      == refusal(1, "there's nothing to choose, since only a is out of date")
    expect run_command("a b get 1").stdout == "gauze 90"
  })
}

test "if the leader is lost in a resync, the rest can be kept, with stale pages in doubt"
    with scenarios {
  with_store(sample, () => {
    expect run_command("a b put 6 'tape 3'") == CommandResult {}
    edit_without("b", ["1 'gauze 90'"])
    expect run_command("a b get 7").exit_code == 1  // This gets no further than the reunion.
    without("a", () => {
      refused = run_command("a b get 1")
      expect refused.exit_code == 3 and refused.stderr.ends_with("mirror a b keep b\n")
      expect run_command("a b keep b").exit_code == 0
      expect run_command("a b get 1").exit_code == 1
      expect run_command("a b get 1 --salvage").stdout == "gauze 120"
      expect run_command("a b get 6").stdout == "tape 3"
    })

    // The leader turns up after all, and isn't overwritten with the doubtful pages.
    expect run_command("a b resync").exit_code == 3
    expect run_command("a b keep a").exit_code == 0
    expect pages_1_and_6() == ["gauze 90", "tape 3"]
  })
}

test "keep reports its progress as it puts pages in doubt" with scenarios {
  with_store(sample, () => {
    edit_without("b", ["1 one", "6 two"])
    expect run_command("a b get 7").exit_code == 1  // This gets no further than the reunion.
    expect run_command("gone b keep b") == CommandResult {
      stderr: """
        mirror: drive gone is away: no such file or folder
        mirror: resync: putting 2 of 4 regions in doubt on b
        mirror: resync: 50% (1 of 2 regions)
        mirror: resync: 100% (2 of 2 regions)

        """,
    }
  })
}

test "a drive that's gone is replaced, and nothing else is" with scenarios {
  with_store(sample, () => {
    expect run_command("a b replace")
      == refusal(1, "both drives are there. Take away the one to be replaced first")
    write_file("notes", "call the pharmacy")
    expect run_command("a notes replace")
      == refusal(1, "notes holds something already. To reuse its name, move it away first")

    remove_file(each("a", "b"))
    expect run_command("a b replace").exit_code == 0
    expect run_command("a b status").exit_code == 0 and are_pages_identical()
    expect pages_1_and_6() == ["gauze 120", ""]
  })
}

test "create, replace and status warn just when both files are on one disk" with scenarios {
  scenarios.run(main, autostart: false, () => {
    is_mounted = each(false, true)
    write_file("two/label", "the second drive")
    if is_mounted { main_host().edit_disk(disk => disk.mount("two")) }

    for command in ["two/b create --pages 100", "two/b status", "two/c replace"] {
      ran = run_command("a {command}")
      expect ran.exit_code == 0 and ran.stderr.count(same_disk) == if is_mounted { 0 } else { 1 }
    }

    expect run_command("a two/c put 3 'gauze 120'") == CommandResult {}
    expect run_command("a gone status").stderr == ""
  })
}

test "a replaced drive that comes back is out of date, or in conflict if it was edited"
    with scenarios {
  with_store(sample, () => {
    expect run_command("a c replace").exit_code == 0
    expect run_command("a c put 6 'tape 3'") == CommandResult {}
    expect run_command("a b status").stdout.ends_with("4 of 4 regions to copy from a to b\n")
    edit_without("a", ["1 'gauze 90'"])
    expect run_command("a b status").exit_code == 3
  })
}

test "the question says what's lost by keeping a drive that hasn't caught up" with scenarios {
  with_store(sample, () => {
    backup = read_file_bytes("a") else []
    expect run_command("a b put 6 'tape 3'") == CommandResult {}
    edit_without("b", ["1 'gauze 90'"])
    expect run_command("a b get 7").exit_code == 1  // This gets no further than the reunion.
    write_file("a", backup)
    expect run_command("a b status").stdout.lines().last_items(2) == [
      "  to keep a and overwrite b: mirror a b keep a",
      "  to keep b and overwrite a, which loses pages 0-1 on both: mirror a b keep b",
    ]
  })
}

test "a new drive that was never filled can't be kept over a complete one" with scenarios {
  run_as_written()
  with_store(sample, () => {
    server = start_command("a b serve")
    wait(1s)
    expect start_command("a c replace").wait_for_exit(5m) == 1
    server.close_input()
    expect server.wait_for_exit(1m) == 0
    for count in 0..140 {
      expect run_command("a b put 6 'tape {count}'") == CommandResult {}
    }

    was = (read_file_bytes("a"), read_file_bytes("c"))
    expect run_command("a c keep c")
      == refusal(1, "c hasn't caught up on any page, so keeping it would lose them all")
    expect (read_file_bytes("a"), read_file_bytes("c")) == was

    question = run_command("a c status").stdout
    expect question.contains("keep a") and not question.contains("keep c")
    expect run_command("a c keep a").exit_code == 0
    expect run_command("c gone get 1").stdout == "gauze 120"
  })
}

test "a drive that's still catching up isn't copied to a new one" with scenarios {
  with_store(sample, () => {
    edit_without("b", ["1 'gauze 90'"])
    expect run_command("a b get 7").exit_code == 1  // This gets no further than the reunion.
    survivor = read_file_bytes("b")
    without("a", () => {
      refused = run_command("{each("a b", "b a")} replace")
      expect refused.exit_code == 3 and refused.stderr.contains("b hasn't finished catching up")
      expect read_file_bytes("a") is none and read_file_bytes("b") == survivor
    })

    expect run_command("a b get 1").stdout == "gauze 90"
  })
}

test "whatever fails, a replacement can be finished" with scenarios {
  with_store(sample, () => {
    remove_file("a")
    _ = simulate(() => run_command("a b replace"))
    again = run_command("a b replace")
    expect again.exit_code == 0 or again.stderr.contains("both drives are there")
    expect run_command("a b resync").exit_code == 0
    power_loss()
    expect are_pages_identical() and pages_1_and_6() == ["gauze 120", ""]
  })
}

test "whatever fails, a page is the old one or the new one" with scenarios {
  with_store(sample, () => check_all_or_nothing("a b put 1 'gauze 90'", reads: [
    "a b get 1", "a b get 0",
  ]))
}

test "whatever fails on a lone drive, a page is the old one or the new one" with scenarios {
  with_store(sample, () => {
    remove_file("b")
    check_all_or_nothing("a b put 1 'gauze 90'", reads: ["a b get 1", "a b get 0"])
  })
}

table Concurrent | arguments: Str {
  put            | "a b put 1 one"
  put_reversed   | "b a put 1 two"
  put_elsewhere  | "a b put 6 three"
  get            | "a b get 1"
}

test "two commands at once act as if one ran after the other" (
  first: Concurrent,
  second: Concurrent,
) with scenarios {
  with_store(
    sample,
    () => check_concurrent(
      first.arguments,
      second.arguments,
      reads: ["a b get 1", "a b get 6"],
      busy: ["another program"],
    ),
  )
}

test "a returning drive gives a page in doubt something to salvage" with scenarios {
  with_store(sample, () => {
    expect run_command("a b put 5 'gloves 40'") == CommandResult {}
    expect run_command("a b put 6 tape") == CommandResult {}
    damage("a", [5])
    expect run_command("a c replace").exit_code == 1 and run_command("a b resync").exit_code == 1
    for drives in ["a gone", "b gone", "a b"] {
      expect run_command("{drives} get 5 --salvage").stdout == "gloves 40"
      expect run_command("{drives} get 5").exit_code == 1
    }
  })
}

test "the drive that keep overwrites gives a page in doubt something to salvage" with scenarios {
  with_store(sample, () => {
    damage("a", [1])
    expect run_command("a gone put 6 tape").exit_code == 0
    expect run_command("a c replace").exit_code == 1
    expect run_command("b gone put 1 'gauze 90'").exit_code == 0
    expect run_command("a b keep a").stderr.ends_with("with 1 page in doubt\n")
    expect run_command("{each("a", "b")} gone get 1 --salvage").stdout == "gauze 90"
  })
}

test "whatever fails as a page in doubt takes contents, they can be salvaged" with scenarios {
  with_store(sample, () => {
    expect run_command("a b put 6 tape") == CommandResult {}
    damage("a", [1])
    expect run_command("a c replace").exit_code == 1
    _ = simulate(() => run_command("a b get 1"))
    power_loss()
    expect run_command("a b get 1 --salvage").stdout == "gauze 120"
  })
}

test "a folder or a device isn't taken for a drive" with scenarios {
  with_store(sample, () => {
    write_file("shelf/a", "not a drive\n")
    write_file("/dev/spare", "")
    odd = each("/dev/spare", "shelf")
    expect run_command(each("a {odd} replace", "c {odd} create --pages 10"))
      == refusal(1, "{odd} is not an ordinary file")
    expect read_file_bytes("/dev/spare") is not none and read_file_bytes("c") is none
  })
}

test "a get that's refused for damage on both drives clears its mark" with scenarios {
  with_store(sample, () => {
    for name in ["a", "b"] { damage(name, [1]) }
    expect run_command("a b get 1")
      == refusal(1, "the latest contents of page 1 were lost, so it has to be written again")
    expect run_command("a b status").stdout.ends_with("the drives are in step\n")
  })
}

test "whatever a command makes of damage, it leaves two working drives unmarked" with scenarios {
  with_store(sample, () => {
    for name in ["a", "b"] {
      if each(false, true) { damage(name, [1]) }
    }

    command = each("get 1", "get 1 --salvage", "put 1 x", "put 7 x", "scrub", "serve")
    _ = run_command("a b {command}", input: "get 1\n")
    expect run_command("a b status").stdout.count("no marks") == 2
  })
}

test "any path to a drive keeps it, and no other file's does" with scenarios {
  with_store(sample, () => {
    expect run_command("a gone put 3 'gauze 90'").exit_code == 0
    expect run_command("b gone put 3 'gauze 70'").exit_code == 0
    write_file("shelf/a", "not a drive\n")
    main_host().edit_disk(disk => {
      with Fs, Disk, FileInfo, FileControl = edit disk {
        file_details.make_symlink("a", "link") catch _ { panic("the link can't be made") }
      }
    })

    expect run_command("a b keep shelf/a")
      == refusal(1, "shelf/a isn't one of the drives that are there")
    answer = each("a b keep ./a", "./a b keep a", "b a keep shelf/../a", "a b keep link")
    expect run_command(answer).exit_code == 0
    expect run_command("b gone get 3").stdout == "gauze 90"
  })
}
