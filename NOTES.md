# Notes

## Open questions about the spec
- **Is a result recorded if it's lower, but within the tolerance?** Here it is, with its shape, so a point always has the lowest energy that was reported for it. It reopens nothing.
- **Do small improvements add up?** Here they don't: each is measured from the point's recorded energy. So a point can creep down by more than the tolerance in all without reopening its neighbors. With a tolerance of 1, results of -1, -1.9 and -2.8 leave the neighbors tried only from the first shape. The alternative is to measure from the energy that last reopened them, which costs more runs.
- **May a power cut leave more than one bad line?** Here that's damage, even at the journal's end, since it can't be told from losing results that were saved. So on a file system that shows old bytes after a crash, a scan may stop until the rubbish is deleted.
- **Does rule 1 have to hold on a disk that damages what it has saved?** Here it doesn't always. A journal that's cut short, or is damaged within its last 256 bytes, may be taken for a crash's, so an energy can rise until that work is done again. The alternative is a second file with the journal's saved length, which changes the folder's format.
- **Does an abandoned calculation count as running?** Here it doesn't once its run has been ended. So if the `stet-exec` process that watches a calculator is itself killed with SIGKILL, what the calculator started may outlive the scan. Its answer is never used. The alternative is a control group for each run, which needs the machine's support.
- **Should a worker wait for a scan that doesn't exist yet?** Here it fails, so that a mistyped folder is noticed.
- **Should a scan's folder hold its calculator, or links to scratch space?** Here both are refused, since the program may only run what's outside that folder, and follows no link out of it. The alternative is to widen the limits in package.stet.
- **Should a scan be readable where nothing can be synced, as in a squashfs archive?** Here it has to be copied out first, since a command syncs the journal before it shows anything.

## Rules that must always hold
1. A point's recorded energy never rises, whatever order results arrive in.
2. A point's first result, or an improvement beyond the tolerance, reopens its four neighbors, including those across the wraparound. No other result reopens anything.
3. The scan is never declared finished while an attempt is running or owed, and once it's finished it stays finished.
4. No attempt is lost: it's owed or running until a calculator answers it, even if its worker is killed or the power fails.
5. No two workers are given the same owed attempt.
6. Each calculation starts from a seed or from a neighbor's best shape, and every winning shape can be traced back to a seed.
7. An attempt that always crashes doesn't, by being retried, cost workers while other runs are in progress. Nor is it retried forever.
8. In a new scan, every shape that's printed or started from is the one that was saved. In an older one, it's never empty.

## Other rules
- A step is a whole number of degrees that divides 360, up to 180. The grid's angles are its multiples, and are shown from above -180 up to 180. Any spelling is accepted, so 270 is -90.
- `init` makes a new folder, and refuses one that exists, a seed that's off the grid and an empty seed. The plan can't be changed afterward. A worker that starts before `init` fails.
- Energies are rounded to nine decimal places, and a tie goes to the even one. One beyond ±4,000,000,000, or an empty shape, is a breakdown.
- Of two equal results, the earlier keeps the point. An improvement of exactly the tolerance reopens nothing.
- If a point improves twice before a neighbor has been tried from it, that's one attempt, from the later shape.
- Seeds are tried first, and then the attempts that start from the lowest energy. Those that have broken down since their last answer go last, and a run whose worker was stopped or killed counts as such.
- Only the calculator can say that an attempt has no result. One that breaks down stays owed, so that a broken machine can't use up the scan's attempts. Once only hopeless attempts remain, every worker gives up.
- While another run is in progress, a worker passes over each attempt on which its own calculator has broken down since that attempt's last answer. A worker that's started again has no such memory.
- Whether a breakdown counts toward giving up is settled as the attempt is taken. It doesn't if another run is in progress and the attempt has broken down since its last answer, for any worker.
- A scan can finish with points that have no energy, if the calculator answered `none`. Their cells in the grid are empty.
- `grid`, `shape` and `ancestry` work during a scan, and say on standard error that it isn't finished.
- `status` shows a dead worker's run as running until another worker notices it. A suspended worker keeps its claim, and one that's suspended while it writes to the journal holds up the rest.
- A calculator that's stopped gets SIGTERM, and SIGKILL five seconds later. One that leaves a process running for five seconds after it exits has broken down.
- A run that times out or is stopped has no answer, whatever it has written, and a run's folder is emptied before it starts.
- A worker that gets SIGTERM, SIGINT or SIGHUP after it has seen its calculator finish still records the answer. It has 15 seconds for that, which a second SIGINT cuts short.
- A bad last line in the journal is taken for a crash's, and its work is done again. Any other damage stops every command, and names its line. That includes a bad line with even one byte after it, and an end that's plainly several lines run together or is over 256 bytes, with or without a line break. To go on, stop the workers, and delete that line and all after it.
- A worker checks a shape just before it would start from it. If that's refused, no run is recorded, so the attempt stays owed with no breakdown, and each worker stops when it comes to that attempt. A shape that nothing needs isn't checked.
- An older scan keeps its format, so older builds can go on sharing it. They can't read a new scan, and say that line 1 of its journal is damaged.
- Nothing in `runs/` is cleaned up. It can be deleted whenever no worker is running.
- Files follow the umask, so several users can share a scan if theirs lets the group write.
- A wrong command line exits with 2, and any other failure with 1. A signal or a closed pipe ends a command as it does other programs.
