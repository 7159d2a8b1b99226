#!/bin/sh
# Runs the built lab on a wide network and a long one, with a process for each bridge.
set -eu

# 100 endpoints round a hub, each of which expects all the others, over links that lose frames.
awk -v n=100 'BEGIN {
  print "bridge hub"
  for (i = 1; i <= n; i++) print "port " i "\nmip level 5"
  for (i = 1; i <= n; i++) {
    peers = ""
    for (j = 1; j <= n; j++) if (j != i) peers = peers (peers == "" ? "" : ",") j
    print "bridge b" i "\nport 1\nmep acme/" i " level 5 down peers " peers
    print "link b" i ".1 hub." i " delay " (1000 + 7 * i) "us loss 0.1%"
  }
  print "at 2.5s cut b1.1\nrun 7s"
}' > star
"$PROGRAM" star > first
grep -q '  converged' first
[ "$(grep -c 'raises: loss of continuity with peer 1$' first)" = 99 ]

# However the processes are scheduled, the same frames are lost.
"$PROGRAM" star > second
cmp first second

# A trace of 255 hops, which is as far as one goes.
awk -v n=256 'BEGIN {
  print "bridge b1\nport east\nmep acme/1 level 5 down peers 2"
  for (i = 2; i <= n; i++) {
    print "bridge b" i "\nport east\nport west"
    print (i < n ? "mip level 5" : "mep acme/2 level 5 down peers 1")
    print "link b" (i - 1) ".east b" i ".west"
  }
  print "at 1s trace acme/1 to b" n ".west\nrun 2s"
}' > line
"$PROGRAM" line > out
grep -q 'hop 255: b256.west in 510ms' out
[ "$(grep -c ' hop ' out)" = 255 ]
grep -q 'run complete: converged' out

# With no delay, b2 passes on all of the replies at one instant, and isn't taken for part of a loop.
sed 's/^link .*/& delay 0s/' line > instant
"$PROGRAM" instant > out
grep -q 'hop 255: b256.west in 0s' out

# Runs a script of 100,000 steps, which begin at 1s and are $1 microseconds apart. That takes the
# lab a second or two, and minutes if each step's cost grows with the number of the others.
long_script() {
  gap=$1 setup=$2 step=$3
  shift 3
  awk -v gap="$gap" -v setup="$setup" -v step="$step" 'BEGIN {
    print "bridge a\nport 1\nmep acme/1 level 5 down peers 2"
    print "bridge z\nport 1\nmep acme/2 level 5 down peers 1"
    print "link a.1 z.1\n" setup
    for (i = 0; i < 100000; i++) print "at " (1000000 + i * gap) "us " step
  }' > script
  code=0
  (ulimit -t 20; "$PROGRAM" script "$@" > out 2> err) || code=$?
}

# Checks that run's exit code, and that each step has a line with this in it.
gave() {
  [ "$code" = "$1" ] || { echo "$setup, $step: exited with $code, not $1"; exit 1; }
  [ "$(grep -c "$2" out)" = 100000 ] || { echo "$setup, $step: not all gave '$2'"; exit 1; }
}

long_script 0 'run 2s' 'loopback acme/1 to z.1'
gave 0 ': reached in 2ms'
long_script 10 'run 9s' 'trace acme/1 to z.1'
gave 0 ': reached in 2ms'
long_script 10 'run 9s\nat 0s cut a.1' 'loopback acme/1 to z.1'
gave 0 ': not reached in 5s'
long_script 10 'run 3s\nat 0s cut a.1' 'loopback acme/1 to z.1'
gave 0 ': not reached before the run ended'
long_script 10 'run 9s' 'cut a.1'
gave 0 ' is cut'

# The same, to and from a bridge that has crashed.
printf '#!/bin/sh\n[ "$1" = a ] && exec "%s/bridge"\n' "$BIN" > only_a
chmod +x only_a
long_script 10 'run 9s' 'loopback acme/1 to z.1' --bridge ./only_a
gave 1 ': not reached in 5s'
long_script 10 'run 9s' 'loopback acme/2 to a.1' --bridge ./only_a
gave 1 ': abandoned'
