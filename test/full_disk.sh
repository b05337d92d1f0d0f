#!/bin/sh
# Tests that output which can't be written is a failure like any other.
. "$(dirname "$0")/helpers.sh"

expect_full_disk() {
  exits_with 1 "$PROGRAM" "$@" > /dev/full 2> log || fail "$* exited with $code"
  expect_match log '^anglescan: .*the disk is full'
}

lost_report_fails() {
  "$PROGRAM" init scan --seed seed 0 0 --step 180
  for command in "work --calculator ./flat" status grid ancestry "shape --at 0 0"; do
    expect_full_disk $command scan
  done
}

# This asks in every way, of each command that the help lists.
lost_help_fails() {
  commands=$("$PROGRAM" --help | awk '$2 == "FOLDER" { print $1 }')
  [ "$(echo "$commands" | wc -l)" -ge 7 ] || fail "the help only lists $commands"
  for command in "" $commands; do
    for request in "$command --help" "$command -h" "help $command"; do
      "$PROGRAM" $request > usage 2> log
      expect_match usage "^usage: anglescan $command"
      [ ! -s log ] || fail "$request: $(cat log)"
      expect_full_disk $request
    done
  done
}

check lost_report_fails
check lost_help_fails
