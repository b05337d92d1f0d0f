#!/bin/sh
# Tests a scan's folder on a real file system: when it's replaced, has links or is locked.
. "$(dirname "$0")/helpers.sh"

# This takes the command that gets rid of the scan, under a busy worker and an idle one. The new
# folder could be given the old one's inode.
scan_begun_again_takes_no_old_answer() {
  # This calculator's shapes are an energy, and the seconds that it takes to answer that. Until one
  # of its runs has ended, each takes two seconds more to exit.
  write_calculator sleeper <<'END'
read -r energy seconds < "$1/start"
echo yes > began
sleep "$seconds"
echo "$energy" > "$1/energy"
echo "$energy 0" > "$1/shape"
[ -e tidied ] || { sleep 2; touch tidied; }
END

  echo '-99 2' > wrong
  echo '-1 0' > right
  "$PROGRAM" init scan --seed wrong 0 0 --step 180
  old_pids=
  for log in old-1.log old-2.log; do
    timeout 50 "$PROGRAM" work scan --calculator ./sleeper 2> "$log" &
    old_pids="$old_pids $!"
  done

  wait_for began
  sleep 1
  "$@"
  "$PROGRAM" init scan --seed right 180 180 --step 180
  timeout 50 "$PROGRAM" work scan --calculator ./sleeper > summary
  expect_all summary 'finished: 4 of 4 points have an energy, after 9 runs'
  for pid in $old_pids; do
    exits_with 1 wait "$pid" || fail "an old worker exited with $code"
  done

  for log in old-1.log old-2.log; do
    expect_all "$log" 'anglescan: the scan in scan is gone or replaced'
  done

  ! "$PROGRAM" ancestry scan | grep -e -99 || fail "the old answer was recorded"
}

# Each of its parts is a link within the scan's folder.
finish_linked_scan() {
  "$PROGRAM" init scan --seed seed 0 0 --step 180
  for name in journal shapes claims runs; do
    mv "scan/$name" "scan/real-$name"
    ln -s "real-$name" "scan/$name"
  done

  "$PROGRAM" work scan --calculator ./flat > summary
  expect_match summary '^finished: 4 of 4'
}

links_are_followed_and_runs_is_made_again() {
  finish_linked_scan
  rm scan/runs
  "$PROGRAM" amend scan --redo 0 0
  "$PROGRAM" work scan --calculator ./flat > summary
  expect_match summary 'after 11 runs'
}

# A worker and a reader each say once why they're held up, and then go on.
held_journal_is_waited_for() {
  finish_linked_scan
  flock scan/journal sh -c 'echo yes > locked; sleep 12' &
  wait_for locked
  timeout 50 "$PROGRAM" work scan --calculator ./flat 2> worker.log &
  worker_pid=$!
  timeout 50 "$PROGRAM" status scan 2> reader.log
  wait "$worker_pid"
  advice='if a worker is suspended, resume it or kill it'
  for log in worker.log reader.log; do
    expect_all "$log" "waiting for the journal, which another command holds; $advice"
  done
}

check scan_begun_again_takes_no_old_answer rm -r scan
check scan_begun_again_takes_no_old_answer mv scan aside
check links_are_followed_and_runs_is_made_again
check held_journal_is_waited_for
