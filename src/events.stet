// What the lab reports, and how it words it.
import printf
import /share/config { EndpointName }
import /share/notices { Fault }
import ./probes { Finished, reply_time }

pub data Entry { at: Duration, event: Event }

pub type Event =
  | blocked(link: Text)
  | cut(link: Text)
  | restored(link: Text)
  | sees_every_peer(EndpointName)
  | raised(EndpointName, Fault)
  | cleared(EndpointName, Fault)
  | probed(Finished)
  | converged
  | diverged
  | crashed(bridge: Text, reason: Text)

const clock_width = 11

// A trace has a line for each hop below its own.
pub fn Entry.lines(self) -> List<Text> {
  text = printf.replace_control_chars(@event.text())  // A stranger's name may hold anything.
  var lines: List<Text> = ["{clock(@at).pad_start(clock_width)}  {text}"]
  if @event is :probed(finished) and finished.probe.kind is :trace {
    indent = " ".repeat(clock_width + 4)
    for hop in finished.probe.hops {
      lines.push("{indent}hop {hop.number}: {hop.port} in {hop.round_trip}")
    }
  }

  lines
}

// In seconds, to the microsecond.
pub fn clock(time: Duration) -> Text {
  "{time.micros() / 1_000_000}.{(time.micros() % 1_000_000).zero_pad(6)}"
}

fn Event.text(self) -> Text {
  match self {
    :blocked(link) => "link {link} would close a loop, so no bridge forwards over it"
    :cut(link) => "link {link} is cut"
    :restored(link) => "link {link} is restored"
    :sees_every_peer(name) => "{name} sees every expected peer"
    :raised(name, fault) => "{name} raises: {describe(fault)}"
    :cleared(name, fault) => "{name} clears: {describe(fault)}"
    :probed(finished) => probe_result(finished)
    :converged => "converged: every endpoint sees exactly its peers"
    :diverged => "convergence is lost"
    :crashed(bridge, reason) => "bridge {bridge} crashed: {reason}"
  }
}

fn probe_result(finished: Finished) -> Text {
  probe = finished.probe
  result = match finished.ending {
    :reached => {
      target = probe.hops.last() else panic("the target's reply is a hop")
      "reached in {target.round_trip}"
    }
    :timed_out => "not reached in {reply_time}"
    :run_ended => "not reached before the run ended"
    :bridge_crashed => "abandoned, as its bridge crashed"
  }

  "{probe.kind.name} from {probe.from} to {probe.to}: {result}"
}

pub fn describe(fault: Fault) -> Text {
  match fault {
    :lost(id) => "loss of continuity with peer {id}"
    :remote_defect(id) => "remote defect at peer {id}"
    :wrong_interval(id) => "wrong interval from peer {id}"
    :unexpected(id) => "unexpected endpoint {id}"
    :cross_connect(stranger) => "cross-connect from {stranger.name} at level {stranger.level}"
  }
}
