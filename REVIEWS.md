# Reviews

## 2027-01-07, at f38d5c1

One bug was found. It needs a scan to be replaced while a worker is running.

### Bug: a scan that's begun again in the same place can record the old scan's answer

A user sees that a seed was wrong, and starts over without first stopping a worker. The calculator writes by path, as `$1/energy`, and takes a moment to exit after it has written.

    cat > calc <<'END'
    #!/bin/sh
    read energy seconds < "$1/start"
    sleep "$seconds"
    echo "$energy" > "$1/energy"; echo "$energy 0" > "$1/shape"
    sleep 2  # tidies up
    END
    chmod +x calc; echo '-99 2' > wrong; echo '-1 0' > right

    anglescan init scan --seed wrong 0 0 --step 180
    anglescan work scan --calculator ./calc &
    sleep 1; rm -r scan                              # or: mv scan scan.old
    anglescan init scan --seed right 180 180 --step 180
    anglescan work scan --calculator ./calc
    anglescan grid scan; anglescan ancestry scan --at 180 180

**The right answer** is -1 in all four cells, which is what the new scan gives without the old worker. A refusal would do too. README.md says that each run has a new folder, and NOTES.md's rule 6 that every winning shape can be traced back to a seed. Neither page says to stop the workers before starting over.

**The program** exits with 0 and `finished: 4 of 4 points have an energy, after 9 runs`, and all four cells are -99. It records the old calculator's energy and shape, made from `wrong` at (0, 0), as `run-1,180,180,-99.000000000,seed-0,best`, though this scan's `seed-0` is `right`. The new worker gives no warning. The old one says `run 1 lost its claim, so its answer wasn't recorded`, which suggests that no harm was done. It happened each time, with `rm` and with `mv`. The old calculator has to write after the new one does and before that one exits, so a calculator that exits at once is seldom hit.

### For the owner to decide

README.md or NOTES.md names each of these gaps, so they aren't counted as bugs. Each was tried, and could hurt a user.

1. **A redo can't mend an energy that's wrongly low,** though its ticket says that the lowest new answer becomes the point's energy. With -99 at a point, a redo whose answers were both -1 ended with `finished` and left -99. Nothing says that the answers were passed over. With a window, such an energy also holds back the rest: `--window 5` finished with 2 empty cells and 297 attempts set aside, and skipping the point didn't help. This is NOTES.md's open question.
2. **A run that's in progress at a redo can spoil the point for good.** It answered -99 on the old settings, and kept the point against the new answers of -1.
3. **A journal that has lost its end can pass for a finished scan.** Without its last byte, a redo that `amend` had confirmed was gone, and `status` said `finished`. Cut back to an earlier finish, the energies rose from -2 to -1, and again it said `finished`. In both, nothing is owed, so the lost work isn't done again.
4. **Small improvements don't add up.** With a tolerance of 1, a point went from -1 to -1.9 to -2.8, and the scan finished with its neighbors at -1.
5. **A few hopeless points can stop a worker while good work is owed.** With three beside the seed, a lone worker gave up at 1 of 144 points. It does say so, and exits with 1.
6. **A stopped worker loses its answer if the journal stays locked for 15 seconds.** The attempt isn't lost, but has to be calculated again.
7. **A scan from before checksums prints a changed shape,** and exits with 0.

### Tried, with nothing wrong

- 100 random scans (7,865 runs) against a model written for this review. Each had four workers that were killed and restarted, ties, `none`, crashes, and overlapping amendments with redos, some of them killed. The attempts, starting shapes, grids, winning shapes and their parents all matched.
- About 40 spellings of an energy, the extremes of tolerance and window, and seeds and folders with odd names. Fortran's `-1.5D+02` is a breakdown, with a clear message.
- Calculators that hang, stop, leave helpers, answer on SIGTERM, call `amend`, or leave a link, a pipe, a folder or 1.5 GB as the shape. A worker under `nohup`, and one whose watcher is killed.
- `shape` piped into `amend`, a scan that's linked, copied or inside another, `runs/` deleted, and the journal replaced by a copy while in use.
- The 360 by 360 grid. With 288,000 attempts waiting, a run took 28 ms with an instant calculator, which is small beside a real calculation.

Not tried: several machines or users, real power cuts, and older builds.
