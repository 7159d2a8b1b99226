#!/bin/sh
# Runs the built lab, $PROGRAM, with real bridge processes. It starts in an empty folder.
set -eu

# Saves what a command prints in the files out and err, and checks its exit code.
exits_with() {
  wanted=$1
  shift
  code=0
  "$@" > out 2> err || code=$?
  [ "$code" = "$wanted" ] || { echo "$*: exited with $code, not $wanted"; cat out err; exit 1; }
}

has() { grep -qF -- "$2" "$1" || { echo "expected '$2' in:"; cat "$1"; exit 1; }; }

cat > chain <<'END'
bridge a
  port 1
    mep acme/1 level 5 down peers 2
bridge m
  port 1
    mip level 5
  port 2
bridge z
  port 1
    mep acme/2 level 5 down peers 1
link a.1 m.1 delay 2ms
link m.2 z.1 delay 3ms
run 10s
END

# The lab finds the bridge program beside itself.
exits_with 0 "$PROGRAM" chain
has out '0.005000  converged'
has out 'run complete: converged'

# The middle bridge is killed after it has been given a few turns.
cat > doomed <<END
#!/bin/sh
[ "\$1" = m ] || exec "$BIN/bridge"
for turn in 1 2 3 4 5 6; do read -r line; printf '%s\n' "\$line"; done | "$BIN/bridge"
kill -KILL \$\$
END
chmod +x doomed
exits_with 1 "$PROGRAM" chain --bridge ./doomed
has out 'bridge m crashed: it was killed by signal 9'
has out 'acme/1 raises: loss of continuity with peer 2'
has out 'run incomplete: m crashed'

printf '#!/bin/sh\nsleep 60\n' > stuck
chmod +x stuck
exits_with 1 "$PROGRAM" chain --bridge ./stuck --patience 200ms
has out 'bridge z crashed: it hung for 200ms'

# This one exits cleanly after its only turn, long before the run's end.
printf '#!/bin/sh\nread -r config\nread -r turn\necho "{}"\nsleep 0.1\n' > early
chmod +x early
printf 'bridge a\nrun 2s\n' > single
for pace in '' --real-time; do
  exits_with 1 "$PROGRAM" single --bridge ./early $pace
  has out 'bridge a crashed: it exited with code 0'
done

exits_with 1 "$PROGRAM" chain --bridge ./absent
has out "bridge a crashed: its program didn't start"
has out 'run incomplete: a, m, z crashed'

# In the example, each level's trace shows only that level's points.
exits_with 0 "$PROGRAM" "$(dirname "$0")/../examples/nested.lab" --log
has out 'hop 2: edge-b.customer in 22ms'
has out 'hop 3: edge-b.customer in 20ms'
has out 'trace from metro/1 to edge-b.customer: not reached in 5s'
has out 'run complete: converged'
has err '"msg":"link cut","link":"core.east -- edge-b.core"'
