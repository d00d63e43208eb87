// These tests run the real main on a simulated machine.
import server/scenarios {
  CommandResult, check_all_or_nothing, check_concurrent, read_file_bytes, remove_file, run_command,
  write_file,
}

// Runs a test's commands on a machine that has a store of four regions, in the files a and b.
fn with_store(scene: fn()) {
  scenarios.run(main, autostart: false, () => {
    expect run_command("a b create --pages 7 --region-pages 2") == CommandResult {}
    expect run_command("a b put 1 'gauze 120'") == CommandResult {}
    scene()
  })
}

fn refusal(exit_code: Int, message: Str) -> CommandResult {
  CommandResult { exit_code, stderr: "mirror: {message}\n" }
}

// Runs the steps with the drive's file gone, and then puts it back.
fn without(name: Str, steps: fn()) {
  saved = read_file_bytes(name) else panic("there's no such drive")
  remove_file(name)
  steps()
  write_file(name, saved)
}

test "a page comes from an argument or from standard input" with scenarios {
  with_store(() => {
    expect run_command("a b get 1") == CommandResult { stdout: "gauze 120" }
    expect run_command("a b get 0") == CommandResult {}
    fullest = "\n".repeat(4064)
    expect run_command("a b put 6", input: fullest) == CommandResult {}
    expect run_command("b a get 6") == CommandResult { stdout: fullest }
  })
}

test "mistakes are refused" with scenarios {
  with_store(() => {
    too_long = "x".repeat(4065)
    expect run_command("a b put 1", input: too_long)
      == refusal(2, "a page holds at most 4064 bytes")
    expect run_command("a b put 1 {too_long}") == refusal(2, "a page holds at most 4064 bytes")
    expect run_command("a b put 7 x") == refusal(1, "the store's pages are numbered from 0 to 6")
    expect run_command("a b get -1").exit_code == 2
    expect run_command("a a get 1") == refusal(1, "the two drives are the same file")
    expect run_command("c b create --pages 1") == refusal(1, "b: it already exists")
    expect run_command("c d create --pages 8193 --region-pages 1")
      == refusal(2, "a store has at most 8192 regions")
    expect run_command("c no/d create --pages 1").exit_code == 1
    expect read_file_bytes("c") is none
    expect run_command("c d get 1").stderr.ends_with("neither drive can be used\n")
    expect run_command("a b get 1") == CommandResult { stdout: "gauze 120" }
  })
}

test "edits go on without a drive, with a warning" with scenarios {
  with_store(() => {
    without("a", () => {
      expect run_command("a b put 1 'gauze 90'")
        == CommandResult { stderr: "mirror: drive a is away: no such file or folder\n" }
    })

    expect run_command("a b get 1").stdout == "gauze 90"
  })
}

test "whatever fails, a page is the old one or the new one" with scenarios {
  with_store(() => check_all_or_nothing("a b put 1 'gauze 90'", reads: ["a b get 1", "a b get 0"]))
}

test "so it is with only one drive" with scenarios {
  with_store(() => {
    remove_file("b")
    check_all_or_nothing("a b put 1 'gauze 90'", reads: ["a b get 1", "a b get 0"])
  })
}

table Concurrent | arguments: Str {
  put            | "a b put 1 one"
  put_reversed   | "b a put 1 two"
  put_elsewhere  | "a b put 6 three"
  get            | "a b get 1"
}

test "two commands at once act as if one ran after the other" (
  first: Concurrent,
  second: Concurrent,
) with scenarios {
  with_store(
    () => check_concurrent(
      first.arguments,
      second.arguments,
      reads: ["a b get 1", "a b get 6"],
      busy: ["another program"],
    )
  )
}
