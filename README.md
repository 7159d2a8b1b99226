# Maintenance Domain Lab

Watch Ethernet connectivity fault management (IEEE 802.1ag) work across nested maintenance levels,
without racking switches. The lab starts a process for each bridge in a topology file, relays frames
between them, cuts and restores links, and reports convergence, faults, loopbacks and traces.

    stet release                                # builds out/main and out/bridge; keep them together
    out/main examples/nested.lab                # runs at once, on a simulated clock
    out/main examples/nested.lab --real-time    # takes the run's 15 seconds

The exit code is 0 for a complete run, converged or not, 1 if a bridge crashed, and 2 for a bad file
or option. `--log` also logs cuts and faults to standard error, as JSON. Crashes are always logged.
`--bridge PROGRAM` runs a bridge of your own, which gets its name as its argument and speaks the
JSON lines of [share/protocol.stet](share/protocol.stet).

## A topology file

    bridge a
      port 1
        mep acme/1 level 5 down peers 2
    bridge m
      port 1
        mip level 5
      port 2
    bridge z
      port 1
        mep acme/2 level 5 down peers 1

    link a.1 m.1 delay 2ms
    link m.2 z.1 delay 3ms loss 0.5%

    at 1s trace acme/1 to z.1
    at 2.5s cut m.2
    run 6s

That gives:

       0.005000  acme/1 sees every expected peer
       0.005000  acme/2 sees every expected peer
       0.005000  converged: every endpoint sees exactly its peers
       1.010000  trace from acme/1 to z.1: reached in 10ms
                   hop 1: m.1 in 4ms
                   hop 2: z.1 in 10ms
       2.500000  link m.2 -- z.1 is cut
       5.505000  acme/1 raises: loss of continuity with peer 2
       5.505000  acme/2 raises: loss of continuity with peer 1
       5.505000  convergence is lost
    run complete: not converged at acme/1, acme/2

| Line | What it says |
|-|-|
| `bridge NAME` | A bridge. |
| `port NAME` | A port of the bridge above. Elsewhere it's called BRIDGE.PORT. |
| `mep ASSOCIATION/ID level 0-7 down\|up [peers ID,ID] [interval 1s]` | An endpoint on the port above. A down one faces the wire, and an up one faces into the bridge. The interval is 3.3ms, 10ms, 100ms, 1s, 10s, 1m or 10m. |
| `mip level 0-7` | An intermediate point on the port above. |
| `link PORT PORT [delay 1ms] [loss 0%]` | A link, which is the same in both directions. |
| `at TIME cut PORT`, `at TIME restore PORT` | Cuts or restores the link on that port. |
| `at TIME loopback ENDPOINT to PORT`, `at TIME trace ENDPOINT to PORT` | Probes that port, at the endpoint's level. |
| `run TIME` | How long the run lasts. It's required. |
| `seed NUMBER` | Which frames the lossy links lose. It's 1 by default. |

Brackets show what's optional, with its default. Declare a name before you use it. Indentation is
free, and `#` begins a comment.

## What's proved, and what's tested

Proved:
- **The relay** keeps no frame on a cut link, and delivers none from one. What it delivers is what
  was sent, to the other end of the sender's link, and no sooner than the link's delay. That frames
  do arrive, on time and at the right process, is only tested.
- **A port** forwards a frame unchanged if its level is above all of the port's points. It lets none
  past an intermediate point of a higher level, or past an endpoint of the same or a higher one. An
  intermediate point answers only its own level. What it answers, and how a bridge takes frames from
  port to port, is only tested.
- **Convergence** is reported only when the lab's record has every endpoint seeing exactly its
  peers, with no strangers, on a bridge that hasn't crashed. News of a lost peer or of a stranger
  always spoils it. That the bridges' news is right, and the rest of keeping that record, is only
  tested.
- **A crash,** once it's noticed, is entered in the report under the bridge's name, and the last
  line then says that the run is incomplete. Noticing it, and printing the report, is only tested.

The rest is tested: the file format, frame layout, faults, loopbacks, traces, loss and logging, and
that a file always gives the same report. Simulations reorder and kill the processes, and check at
each step that no frame has crossed a cut link. Each answer from a bridge is checked as the lab runs.
