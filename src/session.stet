// Keeps the store open, and answers a request for each line of standard input. Between requests it
// resyncs, checks the drives, clears marks, and watches for a drive leaving or returning.
import io
import queue
import tasks
import ./check { Checker }
import ./escapes
import ./page { Contents, PageNumber, max_contents_size }
import ./problem { Problem }
import ./resync { Pass }
import ./store { Store }

const upkeep_interval = 5s

// A failing drive can be slow to answer, so trying it again and again would hold up the edits.
const retry_interval = 1m

type Request =
  | put(PageNumber, Contents)
  | get(PageNumber)
  | status
  | health
  | scrub
  | malformed(Text)

type Session {
  store: Store,
  pass: Pass? = none,
  checker: Checker,
  next_upkeep: MonotonicTime,
  next_rejoin: MonotonicTime,
  next_pass: MonotonicTime,
  has_input_ended: Bool = false,
}

// Returns once the input has ended, and any resync is over, as is a check that was asked for.
pub fn serve(paths: [Path], check_period: Duration) {
  // So it never shows a page that's in doubt.
  claim never uses Store.salvage except [Store.get]

  store = Store.open(paths)
  now = Clock.monotonic()
  var session = Session {
    store,
    checker: Checker(check_period),
    next_upkeep: now + upkeep_interval,
    next_rejoin: now,
    next_pass: now,
  }

  (_, input_error) = queue.Queue<Request>.new(64).with_handle(
    requests => tasks.all(
      () => session.run(requests),
      () => {
        // Failing here would cancel the other task, whose drives would then seem to have failed.
        error: io.Error? = {
          read_requests(request => queue.put(requests, request))
          none
        } catch e {
          e
        }

        queue.close(requests)
        error
      },
    )
  )

  (take session.store).close()
  if input_error is some(error) { fail error }
}

fn Session.run(edit self, requests: fn(take queue.Request<Request>) -> queue.Response<Request>) {
  loop {
    // A request and a step of a resync or a check take turns, so that neither holds up the other.
    @work()
    next = if not @is_busy() {
      tasks.limit_waits(@idle_time(), () => queue.pop(requests))
    } else {
      _ = tasks.sleep(0s)
      queue.try_pop(requests)
    }

    match next {
      :ok(request) => io.write_stdout("{@answer(request)}\n")
      :not_yet => {}
      :done => {
        if not @has_input_ended { @wind_up() }
        if not @is_busy() { return }
      }
    }
  }
}

fn Session.wind_up(edit self) {
  @has_input_ended = true
  @checker.wind_up()

  // A check that was asked for may be waiting for a drive that's back by now.
  if @checker.is_asked {
    now = Clock.monotonic()
    (@next_upkeep, @next_rejoin) = (now, now)
    @work()
  }
}

fn Session.is_busy(self) -> Bool { @pass is not none or @checker.has_work(@store) }

fn Session.idle_time(self) -> Duration {
  until_upkeep = @next_upkeep - Clock.monotonic()
  if @checker.period > 0s { min(until_upkeep, @checker.period) } else { until_upkeep }
}

// Stops early if `send` returns false.
fn read_requests(send: fn(take Request) -> Bool) {
  var unread = List<u8>()
  while io.read_stdin_chunk() is some(chunk) {
    unread.extend(chunk)
    last_newline = chunk.find_last('\n') else continue
    rest = unread.split_off(unread.size - chunk.size + last_newline + 1)
    for line in unread.lines() {
      if not send(parse(line)) { return }
    }

    unread = rest
  }

  // Its writer may have died in the middle of a quantity.
  if not unread.is_empty() { _ = send(:malformed("the last line has no newline")) }
}

fn parse(line: [u8]) -> Request {
  usage = Request.malformed("expected put PAGE TEXT, get PAGE, status, health or scrub")
  if line == "status".bytes { return :status }
  if line == "health".bytes { return :health }
  if line == "scrub".bytes { return :scrub }

  (verb, some(operands)) = line.cut(' ') else return usage
  (digits, text) = operands.cut(' ')
  parsed = digits.parse_digits(10) else return usage
  number = PageNumber.of(parsed) else return usage
  if verb == "get".bytes and text is none { return :get(number) }
  if verb != "put".bytes { return usage }

  bytes =
    escapes.decode(text else []) else return :malformed(`a backslash has to start \\, \n or \xHH`)
  contents =
    Contents.of(bytes) else return :malformed("a page holds at most {max_contents_size} bytes")
  :put(number, contents)
}

// Fails only if the store has stopped.
fn Session.answer(edit self, request: Request) -> Text {
  claim if request is :put(number, contents) and succeeds and result == "ok" {
    Store.put(_, number, contents) returned :written
  }

  claim if request is :put(number, contents) and succeeds and result == "ok unchanged" {
    Store.put(_, number, contents) returned :unchanged
  }

  match request {
    :put(number, contents) => match @store.put(number, contents) {
      :written => "ok"
      :unchanged => "ok unchanged"
    }
    :get(number) => "ok {escapes.encode(@store.get(number))}"
    :status => "ok {@status()}"
    :health => "ok {@store.health().lines.join("; ")}"
    :scrub => {
      @checker.ask(edit @store)
      "ok"
    }
    :malformed(reason) => "error {reason}"
  } catch problem {
    if problem is not :no_such_page(_)
        | :no_good_copy(_)
        | :in_doubt(_)
        | :cut_short(_)
        | :cannot_check
        | :read_only(_) {
      fail problem
    }

    "error {problem.message()}"
  }
}

fn Session.status(edit self) -> Text {
  @store.drop_missing()
  if @store.blocking_drive() is some(name) { return Problem.read_only(name).message() }
  if not @store.is_mirrored() or @store.has_read_only_drive() { return "one drive" }

  left = @store.regions_left().size
  if left == 0 {
    "mirrored"
  } else {
    "resyncing, {left} of {@store.geometry.regions()} regions left"
  }
}

fn Session.work(edit self) {
  now = Clock.monotonic()
  if now >= @next_upkeep {
    @store.drop_missing()
    if now >= @next_rejoin {
      @store.drop_if_writable()
      if @store.rejoin() {
        (@pass, @next_pass, @next_rejoin) = (none, now, now + retry_interval)
        @checker.rewind()
      }
    }

    @store.sweep()
    @next_upkeep = Clock.monotonic() + upkeep_interval
  }

  if @pass is none and now >= @next_pass and @store.is_resync_due() {
    @pass = Pass.start(@store, :regions_left)
  }

  edit pass = @pass else return @checker.step(edit @store)
  is_over = {
    pass.step(edit @store)
    pass.is_over()
  } catch Problem.needs_both_drives | Problem.read_only(_) {
    true
  }

  if is_over {
    @store.flush_logbooks()
    (@pass, @next_pass) = (none, if @store.is_resync_due() { now + retry_interval } else { now })
  }
}
