// The events that are logged as well as reported, for a program to read.
import logging
import /share/config { EndpointName }
import /share/notices { Fault }
import ./events { Entry, describe }

pub fn log(entry: Entry) {
  at: [(LogLine, Int)] = [("at_us", entry.at.micros())]
  match entry.event {
    :cut(link) => logging.log(:warn, "link cut", [("link", "{link}")], at)
    :restored(link) => logging.log(:info, "link restored", [("link", "{link}")], at)
    :raised(name, fault) => logging.log(:warn, "fault raised", fault_fields(name, fault), at)
    :cleared(name, fault) => logging.log(:info, "fault cleared", fault_fields(name, fault), at)
    :crashed(bridge, reason) => {
      logging.log(:error, "bridge crashed", [("bridge", "{bridge}"), ("reason", "{reason}")], at)
    }
    :blocked(_) | :sees_every_peer(_) | :probed(_) | :converged | :diverged => {}
  }
}

fn fault_fields(name: EndpointName, fault: Fault) -> List<(LogLine, LogLine)> {
  [("endpoint", "{name}"), ("fault", "{describe(fault)}")]
}
