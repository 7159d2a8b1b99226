// The bridges' processes. Any program may stand in for a bridge, so nothing that one says is
// trusted until it has been checked here.
import children { Children }
import exec
import json
import streams { LineReader }
import system
import tasks
import /share/config { BridgeConfig, EndpointName }
import /share/protocol { Answer, Micros, Turn }

// Only a bridge that writes without end comes near this.
const max_answer_bytes = 1 << 30

// How many turns a bridge may send frames in while the clock stands still. Over links with no
// delay, a frame and its reply take up to two for each bridge. The rest is room for a program
// with exchanges of its own, and only a loop goes on for longer.
fn max_turns_at_once(bridge_count: Size) -> Int { 2 * bridge_count + 100 }

pub type Outcome = answered(Answer) | crashed(reason: Text)

type State = idle | working | gone

type Bridge {
  port_count: Size,
  endpoints: Set<EndpointName>,
  lines: LineReader,
  state: State = :idle,
  now: Micros = 0,  // The time of its latest turn.
  turns_at_now: Int = 0,
}

// A bridge's key is its position in the topology.
pub type Bridges {
  children: Children<Size>,
  bridges: List<Bridge> = [],
  patience: Duration,
  working_count: Size = 0,
  is_closing: Bool = false,
  outcomes: List<(Size, Outcome)> = [],
}

// A bridge that doesn't start is reported as crashed by the first `exchange`.
pub fn Bridges.start(program: Str, configs: [BridgeConfig], patience: Duration) -> Bridges {
  // In groups of their own, they don't get the terminal's Ctrl-C. They end when the lab does.
  options = exec.Start { input: :pipe, output: :pipe, error: :inherit, group: :new_group }
  var all = Bridges { children: Children.new(max_queued_bytes: system.no_limit), patience }
  for key, config in configs {
    _ = all.children.add(key, exec.start(exec.any_program(program, [config.name]), options))
    all.send(key, json.encode(config))
    all.bridges.push(Bridge {
      port_count: config.ports.size,
      endpoints: Set.of(config.endpoints().map(endpoint => endpoint.name)),
      lines: LineReader.new_fail_fast(max_answer_bytes),
    })
  }

  all
}

// If its input is closed, the bridge will soon exit or time out, and be reported then.
fn Bridges.send(edit self, key: Size, line: Str) { _ = @children.send(key, "{line}\n") }

// Has the bridges take their turns side by side. Each of them answers or crashes, and any other
// may crash too. The outcomes are in the bridges' order, whichever finished first.
pub fn Bridges.exchange(edit self, turns: Map<Size, Turn>) -> List<(Size, Outcome)> {
  require turns.all(
    (key, _) => @bridges[key].state is :idle or @outcomes.any(each => each.0 == key)
  )

  for key, turn in turns {
    if @bridges[key].state is :gone { continue }  // It crashed while it was being watched.
    @bridges[key].begin_turn(turn.now_us)
    @working_count += 1
    @send(key, json.encode(turn))
  }

  @wait_until(@patience, all => all.working_count == 0)
  for key, _ in turns {
    if @bridges[key].state is :working { @give_up_on(key, "it hung for {@patience}") }
  }

  @take_outcomes()
}

fn Bridge.begin_turn(edit self, now: Micros) {
  @turns_at_now = if now == @now { @turns_at_now + 1 } else { 1 }
  @now = now
  @state = :working
}

// Waits until `deadline`, or until a bridge crashes, which the next `exchange` then returns.
pub fn Bridges.watch_until(edit self, deadline: MonotonicTime) {
  while @outcomes.is_empty() and Clock.monotonic() < deadline {
    tasks.limit_waits(max(deadline - Clock.monotonic(), 0s), () => @children.wait())
    @handle_events()
  }
}

// Asks the bridges to exit, by closing their input, and returns the crashes of those that don't do
// so cleanly.
pub fn Bridges.close(edit self) -> List<(Size, Outcome)> {
  @is_closing = true
  for key in 0..@bridges.size { @children.close(key) }
  @wait_until(@patience, all => all.children.is_empty())
  for key in 0..@bridges.size {
    if @children.has(key) { @give_up_on(key, "it hung for {@patience}") }
  }

  @children.stop_all()
  @take_outcomes()
}

fn Bridges.take_outcomes(edit self) -> List<(Size, Outcome)> {
  @outcomes.sort_by(outcome => outcome.0)
  replace(edit @outcomes, [])
}

// Waits until `is_done`, or for `limit` at most. The time is counted in slices, and not against
// a deadline, so that suspending the lab with Ctrl-Z doesn't make a bridge seem to have hung.
fn Bridges.wait_until(edit self, limit: Duration, is_done: fn(Bridges) -> Bool) {
  slice = max(limit / 10, 1ms)
  var waited = 0s
  while waited < limit and not is_done(self) {
    before = Clock.monotonic()
    tasks.limit_waits(slice, () => @children.wait())
    waited += min(Clock.monotonic() - before, slice)
    @handle_events()
  }
}

fn Bridges.handle_events(edit self) {
  while @children.next() is some(event) {
    match take event {
      :output(key, bytes) => @read_output(key, bytes, has_ended: false)
      :exited(key, result) => if @is_closing and result.status is :exited(0) {
        @read_output(key, [], has_ended: true)
      } else {
        @give_up_on(key, describe(result.status))
      }
      :error(_, _) | :writable(_) => {}
    }
  }
}

fn Bridges.read_output(edit self, key: Size, take bytes: List<u8>, has_ended: Bool) {
  var rest = bytes
  {
    while @bridges[key].state is not :gone
        and @bridges[key].lines.next_from_buffer(edit rest, has_ended) {
      answer = @bridges[key].read_answer(max_turns_at_once(@bridges.size))
      @settle(key, :idle, :answered(answer))
    }
  } catch e {
    @give_up_on(key, match e {
      Breach(breach) => "it {breach.words}"
      json.Error(error) => "its answer can't be read: {error}"
      streams.LineTooLong(_) => "its answer has no end"
    })
  }
}

table Breach     | words: Str {
  out_of_turn    | "spoke out of turn"
  unknown_port   | "sent a frame from a port that it doesn't have"
  wrong_endpoint | "spoke for an endpoint that it doesn't have"
  early_wake     | "asked for a turn that isn't in the future"
  endless_frames | "kept sending frames while no time passed"
}

fn Bridge.read_answer(self, max_turns: Int) -> Answer {
  // A bridge can speak only for its own ports and endpoints, and can't hold up the clock.
  claim if succeeds {
    @state is :working
      and (every frame in result.frames { frame.port < @port_count })
      and (every report in result.reports { @endpoints.has(report.endpoint) })
      and not (result.wake_us is some(wake) and wake <= @now)
      and (result.frames.is_empty() or @turns_at_now <= max_turns)
  }

  if @state is not :working { fail Breach.out_of_turn }
  answer = json.decode<Answer>(@lines.line())
  if answer.frames.any(frame => frame.port >= @port_count) { fail Breach.unknown_port }
  if answer.reports.any(report => not @endpoints.has(report.endpoint)) {
    fail Breach.wrong_endpoint
  }

  if answer.wake_us is some(wake) and wake <= @now { fail Breach.early_wake }
  if @turns_at_now > max_turns and not answer.frames.is_empty() { fail Breach.endless_frames }
  answer
}

// A bridge crashes only once, for the first reason.
fn Bridges.give_up_on(edit self, key: Size, reason: Str) {
  if @bridges[key].state is :gone { return }
  @children.stop(key)
  @settle(key, :gone, :crashed(reason))
}

fn Bridges.settle(edit self, key: Size, state: State, take outcome: Outcome) {
  if @bridges[key].state is :working { @working_count -= 1 }
  @bridges[key].state = state
  @outcomes.push((key, outcome))
}

fn describe(status: exec.ExitStatus) -> Text {
  match status {
    :exited(code) => "it exited with code {code}"
    :killed(signal) => "it was killed by signal {signal}"
    :not_runnable => "its program can't be run"
    :failed(reason) => "its program didn't start: {reason}"
    :needs_terminal => "it tried to use the terminal"
    :timed_out | :too_large | :canceled => "it was stopped"
  }
}
