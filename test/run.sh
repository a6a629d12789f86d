#!/bin/sh
# Tests the output and exit codes of the built program, $PROGRAM. It runs in an empty folder.
set -eu

# Runs a command, saves what it prints in the files out and err, and checks its exit code.
expect_exit() {
  expected_code=$1
  shift
  code=0
  "$@" > out 2> err || code=$?
  if [ "$code" != "$expected_code" ]; then
    echo "$*: expected exit code $expected_code, but got $code: $(cat err)"
    exit 1
  fi
}

expect_text() {
  grep -qF -- "$2" "$1" || { echo "expected '$2' in $1, but got: $(cat "$1")"; exit 1; }
}

printf 'antenna a north 1-3 locked 1\nantenna b south 1-3\napart a b 2\n' > net
printf 'channel a 1\nchannel b 3\nend\n' > expected
expect_exit 0 "$PROGRAM" plan net
diff expected out
expect_exit 0 "$PROGRAM" plan net --threads 2 --out saved
diff expected saved

# A link to the plan stays a link, and a device is written directly.
ln -s linked link
expect_exit 0 "$PROGRAM" plan net --out link
test -L link
diff expected linked
expect_exit 0 "$PROGRAM" plan net --out /dev/stdout
diff expected out

# The network may come from a pipe.
cat net | expect_exit 0 "$PROGRAM" plan /dev/stdin
diff expected out

# So may a rollout's new plan, and a link doesn't let its work order overwrite an input.
printf 'channel a 1\nend\n' > live
cat expected | expect_exit 0 "$PROGRAM" rollout net live /dev/stdin
expect_text out 'visit south: b gets 3'
expect_exit 2 "$PROGRAM" rollout net live linked --out link
diff expected linked

# The README's way to roll out the rest after a skip. c waits for b, and d's job goes ahead.
printf 'antenna %s 1-9\n' 'a hill' 'b hill' 'moves hill' 'c town' 'd town' > sites
echo 'apart b c 1' >> sites
printf '\357\273\277channel a 1\r\n channel b 2 # note\nchannel c 3\nchannel d 4\nblocked gone\nend\n' > old
printf 'blocked a\r\nchannel b 5\nchannel moves 6\nchannel c 2\nchannel d 7\nend\n' > new
expect_exit 0 "$PROGRAM" rollout sites old new --skip hill --drop 1 --out first
expect_exit 0 "$PROGRAM" on-air sites old new first --out live
expect_exit 0 "$PROGRAM" rollout sites live new
diff - out << 'END'
stage 1
visit hill: a loses 1, b moves from 2 to 5, moves gets 6
stage 2
visit town: c moves from 3 to 2
end
END

expect_exit 1 "$PROGRAM" plan expected
expect_text err "expected:1: expected 'antenna' or 'apart'"

expect_exit 2 "$PROGRAM" plan missing
expect_text err 'no such file or folder'

expect_exit 0 "$PROGRAM" --help
expect_text out usage
