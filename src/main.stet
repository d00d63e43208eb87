// mirror DRIVE1 DRIVE2 COMMAND
import cli
import io
import system
import ./drive { Drive }
import ./event { Event, Monitor }
import ./geometry { Geometry, PageCount }
import ./health
import ./logbook { Logbook }
import ./page { Contents, PageNumber, max_contents_size }
import ./pair
import ./problem { Problem }
import ./resync
import ./session
import ./setup
import ./store { Store }
import ./survey

// These are the only ways to change a drive, so nothing gets around the claims on them.
claim never uses Drive.save except [
  Store.save,
  store.give_up_catching_up,
  Drive.recover,
  Drive.refill_again,
  Drive.note_cut,
  Drive.grow_back,
  Drive.save_mended,
  Drive.save_logbook,
  Drive.list_in_doubt,
  drive.create,
]

claim never uses Drive.write except [Store.write, store.give_up_catching_up]
claim never uses Store.write except [Store.write_edit, Store.mend]

claim never uses Store.shake_hands except [
  Store.prepare_drives,
  Store.mark,
  Store.sweep,
  Store.finish,
]

claim never uses Store.save except [Store.shake_hands, Store.mark, Store.save_progress]
claim never uses Drive.catch_up except [Store.resync_pages]
claim never uses Drive.refill except [Store.refill]
claim never uses Drive.refill_again except [Store.refill_again]
claim never uses Store.cross_off except [Store.check]
claim never uses Logbook.note_checked except [Store.cross_off]
claim never uses Logbook.note_good except [Store.note_good]

claim never uses files except [
  files.read,
  pair.find,
  pair.peek,
  setup.create,
  drive.create,
  Drive.save,
  Drive.write,
  Drive.catch_up,
  Drive.refill,
  Drive.refill_again,
  Drive.grow_back,
  Drive.recover,
]

// Keeps numbered pages in two files, which should be on different drives.
data Options { first: cli.File, second: cli.File, command: Command }

Options is cli.Cli { first as "DRIVE1", second as "DRIVE2", command as "COMMAND" }

type Command =
  | create(Create)  // make a new store
  | put(page: PageNumber, text: Text?)  // save TEXT, or else standard input, as a page
  | get(page: PageNumber, Get)  // print a page
  | serve(Serve)  // answer requests on standard input, and look after the drives
  | resync  // bring the marked regions up to date, while other commands go on
  | scrub  // the same for every region, which finds and mends damage
  | status  // say how the drives stand, and what to do about it
  | health  // say when the drives were checked, what was mended, and which pages are in doubt
  | diff  // print the marked pages that differ between the drives
  | keep(drive: cli.File)  // when the store has stopped, keep DRIVE and overwrite the other
  | replace  // make a new drive in place of one that's gone, and fill it

data Create {
  pages: PageCount,          // how many pages the store has, of up to 4,064 bytes each
  region_pages: PageCount?,  // how many pages one mark covers (64, or more in a large store)
}

data Get {
  salvage: Bool,  // print what's left of a page that's in doubt
}

type Seconds = Int where it >= 0, "can't be negative"

data Serve {
  // check the drives when the last check is this old, or never if 0
  check_every: Seconds = 604_800,
}

Serve is cli.Cli { check_every as "--check-every SECONDS" }

type Mistake = too_long | too_many_regions

data StandardError {}

StandardError is Monitor {
  fn report(self, event: Event) { say(event.message()) }
}

fn say(message: Str) { io.print_error("mirror: {message}") }

// Returns the exit code.
fn run(paths: [Path; 2], command: Command) -> u8 {
  claim if command is :put(number, _) and succeeds { store.open_and_put(_, number, _) returned _ }
  claim if command is :get(number, options) and not options.salvage and succeeds {
    Store.get(_, number) returned _
  }

  match command {
    :create(options) => {
      setup.create(paths[0], paths[1], geometry_for(options))
      warn_if_on_one_disk(paths)
    }
    :put(number, text) => {
      contents = contents_from(text)
      match take store.open_and_put(paths, number, contents) {
        some(opened) => leave(opened)
        none => say("page {number} is unchanged")
      }
    }
    :get(number, options) => {
      var opened = Store.open(paths)
      contents: Contents? = if options.salvage {
        opened.salvage(number).contents
      } else {
        some(opened.get(number)) catch Problem.in_doubt(_) { none }
      }

      leave(opened)  // Putting the page in doubt took a mark.
      io.write_stdout(contents else fail Problem.in_doubt(number))
    }
    :serve(options) => session.serve(paths, Duration.from_seconds(options.check_every))
    :resync => resync.run(paths, :regions_left)
    :scrub => resync.run(paths, :every_region)
    :status => {
      warn_if_on_one_disk(paths)
      status = survey.status(paths)
      Console.print(status.text)
      return status.condition.exit_code
    }
    :health => {
      report = health.examine(paths)
      Console.print(report.lines.join("\n"))
      if not report.is_well { return 1 }
    }
    :diff => survey.print_differences(paths)
    :keep(kept) => if store.keep(paths, name_among(paths, kept.path())) {
      resync.run(paths, :regions_left)
    }
    :replace => {
      setup.replace_drive(paths)
      warn_if_on_one_disk(paths)
      resync.run(paths, :regions_left) catch Problem.in_use {
        say("the new drive is ready. Waiting for the program that's using the store to take it")
        setup.wait_for_filling(paths)
        say("that program has taken the new drive")
      }
    }
  }

  0
}

// Ends a job with a little of any resync that's due, since there may be nobody to start one.
fn leave(take opened: Store) {
  // The job is done and durable, so trouble from here on mustn't make it look failed.
  {
    resync.lend_a_hand(edit opened)
    opened.close()
  } catch problem {
    say(problem.message())
  }
}

fn warn_if_on_one_disk(paths: [Path; 2]) {
  // The command itself reports a file that can't be reached.
  stats = (io.stat(paths[0]), io.stat(paths[1])) catch _ { return }
  if stats is (some(first), some(second)) and first.device == second.device {
    say("both files are on the same disk, so one failure could take both. Is each drive mounted?")
  }
}

// Returns the name that the file has as DRIVE1 or DRIVE2, or its own if it's neither.
fn name_among(paths: [Path; 2], file: Path) -> Text {
  for path in paths {
    // The store itself reports a drive that can't be reached.
    if (io.is_same_file(path, file) catch _ { false }) { return path.display() }
  }

  file.display()
}

fn geometry_for(options: Create) -> Geometry {
  region_pages = options.region_pages else return Geometry.usual(options.pages)
  Geometry.of(options.pages, region_pages) else fail Mistake.too_many_regions
}

fn contents_from(text: Text?) -> Contents {
  if text is some(given) {
    return Contents.of(system.raw_name_bytes(given)) else fail Mistake.too_long
  }

  input = io.read_stdin(max_contents_size) catch io.Error { reason: :too_large, .. } {
    fail Mistake.too_long
  }

  Contents.of(input) else fail Mistake.too_long
}

fn complain(exit_code: u8, message: Str) -> u8 {
  say(message)
  exit_code
}

// The status of a store that has stopped ends with the question of which drive to keep.
fn ask_which_to_keep(paths: [Path], may_wait: Bool) -> u8 {
  status = (if may_wait {
    survey.status(paths)
  } else {
    survey.status_of(paths, pair.peek(paths))
  }) catch problem {
    return complain(1, problem.message())
  }

  complain(survey.Condition.stopped.exit_code, "{Problem.conflict.message()}\n{status.text}")
}

// In `a b help put`, the operands that were counted are the drives.
fn is_help_after_page(e: cli.Error) -> Bool {
  e.reason is :help and e.command == "put" and e.operand_count > 0 and Env.args()[2] != "help"
}

fn main() -> u8 {
  options = cli.read<Options>("mirror", prints_help: false) catch e {
    // Help would exit with 0, as if the page had been saved.
    if is_help_after_page(e) {
      return complain(2, "nothing was saved. Put -- before a TEXT that looks like an option")
    }

    return cli.report(e)
  }

  paths = [options.first.path(), options.second.path()]
  with Monitor = StandardError {} {
    run(paths, options.command) catch failure {
      match failure {
        Mistake(:too_long) => complain(2, "a page holds at most {max_contents_size} bytes")
        Mistake(:too_many_regions) =>
          complain(2, "a store has at most {geometry.max_regions} regions")
        Problem(:conflict) => ask_which_to_keep(paths, may_wait: options.command is not :health)
        Problem(problem) => complain(1, problem.message())
        io.Error(error) if error.reason is :exists =>
          complain(1, "{error.path} holds something already. To reuse its name, move it away first")
        io.Error(error) if error.reason is :not_file =>
          complain(1, "{error.path} is not an ordinary file")
        io.Error(error) => complain(1, error.unquoted())
      }
    }
  }
}
