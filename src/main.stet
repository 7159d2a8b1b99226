import cli
import io
import logging
import system
import unix
import ./bridges { Bridges, Outcome }
import ./event_log
import ./lab { Lab }
import ./topology { Topology }
import ./topology_file

// Runs the simulated bridges of a topology file, and reports what their maintenance points see.
data Options {
  file: cli.File,
  real_time: Bool,  // take as long as the run would, instead of finishing as soon as possible
  log: Bool,  // log cuts and faults to standard error, as well as crashes
  bridge: cli.Setting?,  // the program to run for each bridge, if not the one beside the lab
  patience: Patience = 10s,  // how long a bridge may take to answer before it counts as crashed
}

Options is cli.Cli { file as "TOPOLOGY", bridge as "--bridge PROGRAM" }

type Patience = Duration where it > 0s, "has to be more than 0s"

pub fn main() -> u8 {
  options = cli.read<Options>("lab") catch e { return cli.report(e) }
  text = io.read_text(options.file.path()) catch e { return refuse(e.unquoted()) }
  topology = topology_file.parse(text) catch e {
    place = if e.line is some(line) { ":{line}" } else { "" }
    return refuse("{options.file.text()}{place}: {e.message}")
  }

  program = bridge_program(options)
    else return refuse("can't find the bridge program, so name it with --bridge")
  with Log = logging.JsonLogger.new(min_level: if options.log { :info } else { :error }) {
    if run(topology, program, options) { 0 } else { 1 }
  }
}

fn refuse(message: Str) -> u8 { io.report(2, "lab: {system.unquoted_line(message)}") }

fn bridge_program(options: Options) -> Text? {
  if options.bridge is some(program) { return copy program.text() }
  :ok(own_path) = Process.program_path() else return none
  "{own_path.cut_last('/').0}/bridge"
}

// Returns whether the run was complete.
fn run(topology: Topology, program: Str, options: Options) -> Bool {
  var lab = Lab(topology), bridges = Bridges.start(program, topology.bridges, options.patience)
  started = Clock.monotonic()
  while lab.next_round() is some(due) {
    var now = due
    if options.real_time {
      // A crash cuts the wait short, and has a round of its own.
      bridges.watch_until(started + due)
      now = min(Clock.monotonic() - started, due)
    }

    turns = lab.begin_round(now)
    record(edit lab, bridges.exchange(turns))
  }

  // The rounds stop short of the end if no bridge is left.
  if options.real_time { bridges.watch_until(started + topology.end) }
  lab.end_run()
  record(edit lab, bridges.close())
  Console.print(lab.verdict())
  lab.is_complete()
}

fn record(edit lab: Lab, take outcomes: List<(Size, Outcome)>) {
  // No crash is passed over.
  claim every each in old outcomes {
    if each.1 is :crashed(_) { lab.has_lost(each.0) }
  }

  for (bridge, outcome) in take outcomes {
    match take outcome {
      :answered(answer) => lab.accept(bridge, answer)
      :crashed(reason) => lab.lose_bridge(bridge, reason)
    }
  }

  lab.end_round()
  for entry in lab.take_entries() {
    for line in entry.lines() { Console.print(line) }
    event_log.log(entry)
  }
}
