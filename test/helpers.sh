# What the shell scripts share. Each of their checks is a function, which `check` runs.
set -eu

fail() { echo "$*"; exit 1; }

# Runs a check in a shell and a folder of its own. That has just `seed`, and the calculator `flat`,
# which answers -1 at once.
check() (
  echo "$*"
  cd "$(mktemp -d "$1.XXXXXX")"
  echo shape > seed
  write_calculator flat <<'END'
echo -1 > "$1/energy"
echo shape > "$1/shape"
END
  "$@"
)

# Its commands come from standard input.
write_calculator() {
  { echo '#!/bin/sh'; cat; } > "$1"
  chmod +x "$1"
}

# Takes an exit code and a command. It leaves the command's own in $code, for the message.
exits_with() {
  wanted=$1
  shift
  code=0
  "$@" || code=$?
  [ "$code" = "$wanted" ]
}

# Waits until something has been written to this file.
wait_for() { timeout 30 sh -c 'until [ -s "$0" ]; do sleep 0.05; done' "$1"; }

# Each of these takes a file and some text.
expect_all() { [ "$(cat "$1")" = "$2" ] || fail "$1 has: $(cat "$1")"; }
expect_match() { grep -q "$2" "$1" || fail "$1 has: $(cat "$1")"; }
