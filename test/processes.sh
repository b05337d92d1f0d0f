#!/bin/sh
# Tests how a worker runs its calculator on the real kernel: signals, locks and trees of processes.
. "$(dirname "$0")/helpers.sh"

# A signal's name, and the exit code that a shell gives for it.
takeover_waits_for_the_whole_calculator() {
  signal=$1 signal_code=$2

  # This calculator never answers. Its helper leaves the process group, and ignores SIGTERM.
  write_calculator stuck <<'END'
setsid sh -c 'trap "" TERM; echo $$ > helper; exec sleep 60' &
wait
END

  # This one notes whether the helper is still alive.
  write_calculator quick <<'END'
if kill -0 "$(cat helper)"; then touch overlapped; fi
echo none > "$1/energy"
END

  "$PROGRAM" init scan --seed seed 0 0
  "$PROGRAM" work scan --calculator ./stuck --max-breakdowns 1 &
  busy_pid=$!
  wait_for helper

  timeout 50 "$PROGRAM" work scan --calculator ./quick > summary &
  idle_pid=$!
  sleep 0.3
  [ ! -s summary ] || fail "the scan was declared finished while an attempt was running"

  kill -s "$signal" "$busy_pid"
  exits_with "$signal_code" wait "$busy_pid" || fail "the worker exited with $code"
  wait "$idle_pid"
  expect_all summary 'finished: 0 of 576 points have an energy, after 2 runs'
  [ ! -e overlapped ] || fail "the attempt was taken over while it still ran"
}

log_follows_the_umask() {
  "$PROGRAM" init scan --seed seed 0 0 --step 180
  "$PROGRAM" work scan --calculator ./flat
  [ "$(stat -c %a scan/runs/1-*/log)" = "$(stat -c %a seed)" ] || fail "the log ignores the umask"
}

missing_calculator_loses_no_attempt() {
  "$PROGRAM" init scan --seed seed 0 0
  exits_with 1 "$PROGRAM" work scan --calculator ./missing || fail "the worker exited with $code"
  "$PROGRAM" status scan | grep -q '0 running and 1 owed' || fail "the attempt was lost"
}

# This calculator answers and exits with 0, but leaves a helper that lives for $LINGER seconds.
write_untidy_calculator() {
  write_calculator untidy <<'END'
setsid sh -c 'echo $$ > helper; sleep "$LINGER"; echo none > "$0/energy"' "$1" &
echo -1 > "$1/energy"
echo shape > "$1/shape"
END
}

# That's a breakdown, so the answer isn't used.
helper_that_stays_is_killed() {
  write_untidy_calculator
  "$PROGRAM" init scan --seed seed 0 0 --step 180
  export LINGER=60
  exits_with 1 timeout 50 "$PROGRAM" work scan --calculator ./untidy --max-breakdowns 1 2> log \
    || fail "the worker exited with $code"
  expect_match log 'the calculator left a process running'
  ! kill -0 "$(cat helper)" 2> /dev/null || fail "the calculator's helper is still running"
  exits_with 3 "$PROGRAM" status scan > summary || fail "status exited with $code"
  expect_match summary '0 of 4 points have an energy, with 0 running and 1 owed'
  expect_match summary 'owed after 1 breakdown'
}

# So the answer that counts is the helper's.
helper_that_ends_in_time_is_waited_for() {
  write_untidy_calculator
  "$PROGRAM" init scan --seed seed 0 0 --step 180
  export LINGER=0.3
  timeout 50 "$PROGRAM" work scan --calculator ./untidy --max-breakdowns 1 > summary
  expect_all summary 'finished: 0 of 4 points have an energy, after 1 run'
}

check takeover_waits_for_the_whole_calculator KILL 137
check takeover_waits_for_the_whole_calculator TERM 143
check log_follows_the_umask
check missing_calculator_loses_no_attempt
check helper_that_stays_is_killed
check helper_that_ends_in_time_is_waited_for
