// What the lab reports, and how it words it.
import /share/config { EndpointName }
import /share/notices { Fault }

pub data Entry { at: Duration, event: Event }

pub type Event =
  | blocked(link: Text)
  | cut(link: Text)
  | restored(link: Text)
  | sees_every_peer(EndpointName)
  | raised(EndpointName, Fault)
  | cleared(EndpointName, Fault)
  | converged
  | diverged
  | crashed(bridge: Text, reason: Text)

pub fn Entry.line(self) -> Text { "{clock(@at).pad_start(11)}  {@event.text()}" }

// In seconds, to the microsecond.
pub fn clock(time: Duration) -> Text {
  "{time.micros() / 1_000_000}.{(time.micros() % 1_000_000).zero_pad(6)}"
}

fn Event.text(self) -> Text {
  match self {
    :blocked(link) => "link {link} would close a loop, so no bridge forwards over it"
    :cut(link) => "link {link} is cut"
    :restored(link) => "link {link} is restored"
    :sees_every_peer(name) => "{name} sees every expected peer"
    :raised(name, fault) => "{name} raises: {describe(fault)}"
    :cleared(name, fault) => "{name} clears: {describe(fault)}"
    :converged => "converged: every endpoint sees exactly its peers"
    :diverged => "convergence is lost"
    :crashed(bridge, reason) => "bridge {bridge} crashed: {reason}"
  }
}

pub fn describe(fault: Fault) -> Text {
  match fault {
    :lost(id) => "loss of continuity with peer {id}"
    :remote_defect(id) => "remote defect at peer {id}"
    :wrong_interval(id) => "wrong interval from peer {id}"
    :unexpected(id) => "unexpected endpoint {id}"
    :cross_connect(stranger) => "cross-connect from {stranger.name} at level {stranger.level}"
  }
}
