# Reviews

## 2027-01-07, at f38d5c1

One bug was found. It needs a scan to be replaced while a worker is running.

### Bug: a scan that's begun again in the same place can record the old scan's answer

A user sees that a seed was wrong, and starts over without first stopping a worker. The calculator writes by path, as `$1/energy`, and takes a moment to exit after it has written.

    cat > calc <<'END'
    #!/bin/sh
    read energy seconds < "$1/start"
    sleep "$seconds"
    echo "$energy" > "$1/energy"; echo "$energy 0" > "$1/shape"
    sleep 2  # tidies up
    END
    chmod +x calc; echo '-99 2' > wrong; echo '-1 0' > right

    anglescan init scan --seed wrong 0 0 --step 180
    anglescan work scan --calculator ./calc &
    sleep 1; rm -r scan                              # or: mv scan scan.old
    anglescan init scan --seed right 180 180 --step 180
    anglescan work scan --calculator ./calc
    anglescan grid scan; anglescan ancestry scan --at 180 180

**The right answer** is -1 in all four cells, which is what the new scan gives without the old worker. A refusal would do too. README.md says that each run has a new folder, and NOTES.md's rule 6 that every winning shape can be traced back to a seed. Neither page says to stop the workers before starting over.

**The program** exits with 0 and `finished: 4 of 4 points have an energy, after 9 runs`, and all four cells are -99. It records the old calculator's energy and shape, made from `wrong` at (0, 0), as `run-1,180,180,-99.000000000,seed-0,best`, though this scan's `seed-0` is `right`. The new worker gives no warning. The old one says `run 1 lost its claim, so its answer wasn't recorded`, which suggests that no harm was done. It happened each time, with `rm` and with `mv`. The old calculator has to write after the new one does and before that one exits, so a calculator that exits at once is seldom hit.

### For the owner to decide

README.md or NOTES.md names each of these gaps, so they aren't counted as bugs. Each was tried, and could hurt a user.

1. **A redo can't mend an energy that's wrongly low,** though its ticket says that the lowest new answer becomes the point's energy. With -99 at a point, a redo whose answers were both -1 ended with `finished` and left -99. Nothing says that the answers were passed over. With a window, such an energy also holds back the rest: `--window 5` finished with 2 empty cells and 297 attempts set aside, and skipping the point didn't help. This is NOTES.md's open question.
2. **A run that's in progress at a redo can spoil the point for good.** It answered -99 on the old settings, and kept the point against the new answers of -1.
3. **A journal that has lost its end can pass for a finished scan.** Without its last byte, a redo that `amend` had confirmed was gone, and `status` said `finished`. Cut back to an earlier finish, the energies rose from -2 to -1, and again it said `finished`. In both, nothing is owed, so the lost work isn't done again.
4. **Small improvements don't add up.** With a tolerance of 1, a point went from -1 to -1.9 to -2.8, and the scan finished with its neighbors at -1.
5. **A few hopeless points can stop a worker while good work is owed.** With three beside the seed, a lone worker gave up at 1 of 144 points. It does say so, and exits with 1.
6. **A stopped worker loses its answer if the journal stays locked for 15 seconds.** The attempt isn't lost, but has to be calculated again.
7. **A scan from before checksums prints a changed shape,** and exits with 0.

### Tried, with nothing wrong

- 100 random scans (7,865 runs) against a model written for this review. Each had four workers that were killed and restarted, ties, `none`, crashes, and overlapping amendments with redos, some of them killed. The attempts, starting shapes, grids, winning shapes and their parents all matched.
- About 40 spellings of an energy, the extremes of tolerance and window, and seeds and folders with odd names. Fortran's `-1.5D+02` is a breakdown, with a clear message.
- Calculators that hang, stop, leave helpers, answer on SIGTERM, call `amend`, or leave a link, a pipe, a folder or 1.5 GB as the shape. A worker under `nohup`, and one whose watcher is killed.
- `shape` piped into `amend`, a scan that's linked, copied or inside another, `runs/` deleted, and the journal replaced by a copy while in use.
- The 360 by 360 grid. With 288,000 attempts waiting, a run took 28 ms with an instant calculator, which is small beside a real calculation.

Not tried: several machines or users, real power cuts, and older builds.

## 2027-01-07, second review, at ef17f3e

This one looked where the first didn't. It found one small bug, which loses no recorded result and isn't silent. The code hasn't changed since the first review, so that one's bug is still open.

### Bug: an energy with a four-digit exponent is refused or accepted, depending on its last digits

A calculator prints every energy in one format, with an exponent of four digits, as Fortran's `ES23.14E4` asks for.

    cat > calc <<'END'
    #!/bin/sh
    cd "$1"; cp start shape
    if [ "$(cat angles)" = "180 180" ]; then echo -1.57251234567000E+0002
    else echo -1.57251234567891E+0002; fi > energy
    END
    chmod +x calc; echo shape > seed

    anglescan init scan --seed seed 0 0 --step 180
    anglescan work scan --calculator ./calc
    anglescan grid scan

**The right answer** is a finished scan, with -157.251234567 at (180, 180). README.md asks for "one number", and NOTES.md only refuses one beyond ±4,000,000,000. This one is in range, and is written just like the other three, which are accepted.

**The program** records -157.251234568 at the other three points. At (180, 180) it says that `-1.57251234567000E+0002` "isn't an energy", gives up and exits with 1. The cell stays empty, and a new worker does the same. It refuses such a number whenever its value needs no rounding, as with `-1.5725E+0002` and `0.00000000000000E+0000`. Three digits, as in `-1.5725E+002`, are fine. In the format above that's about one energy in a thousand, so a calculator can pass a trial and then hold up a long scan.

### For the owner to decide

README.md or NOTES.md names each of these gaps, at least in part, and the first review didn't list them. Each was tried.

1. **A worker that's suspended in its turn holds up every command,** even `status`, until it's resumed or killed. They say that they're waiting for the lock, but not who has it. With an instant calculator, 11 of 40 suspensions came in a turn. With a real one it would be rare.
2. **`--timeout` does nothing while its worker is suspended.** A 3-second calculator ran to its end under `--timeout 1s`, and its answer was recorded once the worker was resumed. A second worker waited meanwhile. NOTES.md says that a suspended worker keeps its claim, but not that its time limit lapses.
3. **One damaged line costs all the work after it.** With one byte changed in line 10, a finished scan's grid couldn't be printed. NOTES.md's remedy took it from 144 energies back to 4.
4. **An older build loses its finished calculation at an amendment, and calls the journal damaged.** The amendment stands, but the remedy for damage would undo it, and the message doesn't tell the two apart.
5. **A good answer is thrown away if the calculator leaves any process behind,** even one that never touches the run's folder. A wrapper that starts a shared helper would break down every time. The message is clear.
6. **A narrow window can finish far from the lowest energy.** On the demo, `--window 1` finished with 5 points and a lowest energy of 1.4, where the whole scan finds -1.84. It does say that 16 attempts are set aside.

### Tried, with nothing wrong

- Five older builds (f565b16, 90c9f86, f9ab148, bf4473e and 8c3b935). Each shared a scan with this one, and either followed each of five amendments or refused it and left the journal alone.
- About 2,500 single faults in the built `amend` and `work`, injected by `strace` at their file calls: errors, SIGKILL and SIGTERM. Each amendment was whole or absent, and a new worker always finished the scan.
- Systems without `openat2`, `statx`, `pidfd_open` or `renameat2`'s flags, where it works, and without `flock` or `fsync`, where it refuses. Those were injected too.
- A cluster's surroundings: limits on memory, stack, open files and file size, closed or full standard streams, blocked signals, an ignored SIGCHLD, a setgid folder and a default ACL. The calculator gets the worker's environment and limits.
- Six signals to a worker's whole process group, Ctrl-C's signal during a large `amend` or a wait for the lock, and the program's file deleted while it runs.
- 128 workers on 5,184 seeds, half of them from one `amend`, each answering a randomly spelled energy. The grid matched exact rounding, apart from the bug above. On the largest scan, 24 workers that started at once were all at work in 10 seconds.
- Each of 36 winning shapes deleted in turn from an unfinished scan, with no copy in `runs/`. Ten stopped the worker, and `--redo` or `--skip` at that point got each going again, which README.md doesn't mention.

Not tried: several machines or users, a real network file system, and real power cuts.
