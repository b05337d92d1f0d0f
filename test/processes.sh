#!/bin/sh
# Tests what only the real kernel shows: locks, signals and trees of processes.
set -eu

fail() { echo "$*"; exit 1; }

# This calculator never answers. Its helper leaves the process group, and ignores SIGTERM.
cat > stuck <<'END'
#!/bin/sh
setsid sh -c 'trap "" TERM; echo $$ > helper; exec sleep 60' &
wait
END

# This one notes whether the helper is still alive.
cat > quick <<'END'
#!/bin/sh
if kill -0 "$(cat helper)"; then touch overlapped; fi
echo none > "$1/energy"
END

chmod +x stuck quick
echo shape > seed

for signal in KILL TERM; do
  rm -rf scan helper
  "$PROGRAM" init scan --seed seed 0 0
  "$PROGRAM" work scan --calculator ./stuck --max-breakdowns 1 &
  first=$!
  timeout 30 sh -c 'until [ -s helper ]; do sleep 0.05; done'

  timeout 50 "$PROGRAM" work scan --calculator ./quick > summary &
  second=$!
  sleep 0.3
  [ ! -s summary ] || fail "the scan was declared finished while an attempt was running"

  kill -s "$signal" "$first"
  code=0
  wait "$first" || code=$?
  [ "$(kill -l "$code")" = "$signal" ] || fail "after SIG$signal, the worker exited with $code"
  wait "$second"
  grep -qx 'finished: 0 of 576 points have an energy, after 2 runs' summary || fail "$(cat summary)"
  [ ! -e overlapped ] || fail "after SIG$signal, the attempt was taken over while it still ran"
done

[ "$(stat -c %a scan/runs/1-*/log)" = "$(stat -c %a seed)" ] || fail "the log ignores the umask"

# A worker with no calculator gives up, and leaves the attempt for one that has.
"$PROGRAM" init other --seed seed 0 0
code=0
"$PROGRAM" work other --calculator ./missing || code=$?
[ "$code" = 1 ] || fail "a missing calculator gave exit code $code"
"$PROGRAM" status other | grep -q '0 running and 1 owed' || fail "the attempt was lost"

# This calculator answers and exits with 0, but leaves a helper that lives for $LINGER seconds.
cat > untidy <<'END'
#!/bin/sh
setsid sh -c 'echo $$ > helper; sleep "$LINGER"; echo none > "$0/energy"' "$1" &
echo -1 > "$1/energy"
echo shape > "$1/shape"
END

chmod +x untidy

# If the helper stays, that's a breakdown, so the answer isn't used. The helper is killed.
"$PROGRAM" init stays --seed seed 0 0 --step 180
code=0
LINGER=60 timeout 50 "$PROGRAM" work stays --calculator ./untidy --max-breakdowns 1 2> log \
  || code=$?
[ "$code" = 1 ] || fail "a calculator that left a process running gave exit code $code"
grep -q 'the calculator left a process running' log || fail "$(cat log)"
! kill -0 "$(cat helper)" 2> /dev/null || fail "the calculator's helper is still running"
"$PROGRAM" status stays > summary || [ $? = 3 ]
grep -q '0 of 4 points have an energy, with 0 running and 1 owed' summary || fail "$(cat summary)"
grep -q 'owed after 1 breakdown' summary || fail "$(cat summary)"

# A helper that ends in time is waited for, so the answer that counts is the helper's.
"$PROGRAM" init ends --seed seed 0 0 --step 180
LINGER=0.3 timeout 50 "$PROGRAM" work ends --calculator ./untidy --max-breakdowns 1 > summary
grep -qx 'finished: 0 of 4 points have an energy, after 1 run' summary || fail "$(cat summary)"

# A scan is begun again under a busy worker and an idle one. The new folder could be given the old
# one's inode. This calculator's shapes are an energy, and the seconds that it takes to answer that.
cat > sleeper <<'END'
#!/bin/sh
read -r energy seconds < "$1/start"
touch began
sleep "$seconds"
echo "$energy" > "$1/energy"
echo "$energy 0" > "$1/shape"
[ -e tidied ] || { sleep 2; touch tidied; }
END

chmod +x sleeper
echo '-99 2' > wrong
echo '-1 0' > right
for riddance in "rm -r again" "mv again aside"; do
  rm -rf again began tidied
  "$PROGRAM" init again --seed wrong 0 0 --step 180
  timeout 50 "$PROGRAM" work again --calculator ./sleeper 2> first &
  first=$!
  timeout 50 "$PROGRAM" work again --calculator ./sleeper 2> second &
  second=$!
  timeout 30 sh -c 'until [ -e began ]; do sleep 0.05; done'
  sleep 1
  $riddance
  "$PROGRAM" init again --seed right 180 180 --step 180
  timeout 50 "$PROGRAM" work again --calculator ./sleeper > summary
  grep -qx 'finished: 4 of 4 points have an energy, after 9 runs' summary || fail "$(cat summary)"
  for worker in "$first" "$second"; do
    code=0
    wait "$worker" || code=$?
    [ "$code" = 1 ] || fail "after $riddance, an old worker exited with $code"
  done

  for log in first second; do
    [ "$(cat $log)" = "anglescan: the scan in again is gone or replaced" ] || fail "$(cat $log)"
  done

  ! "$PROGRAM" ancestry again | grep -e -99 || fail "after $riddance, the old answer was recorded"
done

# Links within a scan are followed, and runs/ is made again if it has been deleted.
"$PROGRAM" init linked --seed right 0 0 --step 180
for name in journal shapes claims runs; do
  mv "linked/$name" "linked/real-$name"
  ln -s "real-$name" "linked/$name"
done

"$PROGRAM" work linked --calculator ./sleeper | grep -q '^finished: 4 of 4' || fail "links failed"
rm linked/runs
"$PROGRAM" amend linked --redo 0 0
"$PROGRAM" work linked --calculator ./sleeper | grep -q 'after 11 runs' || fail "runs/ wasn't made"

# A worker and a reader each say once why they're held up, and then go on.
flock linked/journal sh -c 'touch held; sleep 12' &
timeout 30 sh -c 'until [ -e held ]; do sleep 0.05; done'
timeout 50 "$PROGRAM" work linked --calculator ./sleeper 2> first &
first=$!
timeout 50 "$PROGRAM" status linked 2> second
wait "$first"
advice='if a worker is suspended, resume it or kill it'
for log in first second; do
  [ "$(cat $log)" = "waiting for the journal, which another command holds; $advice" ] \
    || fail "$(cat $log)"
done

# Output that can't be written is a failure like any other.
"$PROGRAM" init full --seed seed 0 0 --step 180
printf '#!/bin/sh\necho -1 > "$1/energy"\necho shape > "$1/shape"\n' > flat
chmod +x flat
for command in "work --calculator ./flat" status grid ancestry "shape --at 0 0"; do
  code=0
  "$PROGRAM" $command full > /dev/full 2> log || code=$?
  [ "$code" = 1 ] || fail "on a full disk, $command gave exit code $code"
  grep -q '^anglescan: .*the disk is full' log || fail "$(cat log)"
done

# So is help, for each command that the help lists, however it's asked for.
commands=$("$PROGRAM" --help | awk '$2 == "FOLDER" { print $1 }')
[ "$(echo "$commands" | wc -l)" -ge 7 ] || fail "the help only lists $commands"
for command in "" $commands; do
  for request in "$command --help" "$command -h" "help $command"; do
    "$PROGRAM" $request > usage 2> log
    grep -q "^usage: anglescan $command" usage && [ ! -s log ] || fail "$request: $(cat usage log)"
    code=0
    "$PROGRAM" $request > /dev/full 2> log || code=$?
    [ "$code" = 1 ] || fail "on a full disk, $request gave exit code $code"
    grep -q '^anglescan: .*the disk is full' log || fail "$(cat log)"
  done
done
