# Notes

## Open questions about the spec
None.

## Rules that must always hold
1. A point's recorded energy never rises, whatever order results arrive in.
2. A point's first result, or an improvement beyond the tolerance, reopens its four neighbors, including those across the wraparound. No other result reopens anything.
3. The scan is never declared finished while an attempt is running or owed, and once it's finished it stays finished until an amendment makes an attempt owed.
4. No attempt is lost: it's owed, set aside or running until a calculator answers it, even if its worker is killed or the power fails.
5. No two workers are given the same owed attempt.
6. Each calculation starts from a seed or from a neighbor's best shape, and every winning shape can be traced back to a seed.
7. An attempt that always crashes doesn't, by being retried, cost workers while other runs are in progress. Nor is it retried forever.
8. In a new scan, every shape that's printed or started from is the one that was saved. In an older one, it's never empty.
9. An attempt is never started while it's set aside, and is owed again as soon as the limits allow. It's set aside while its point is skipped, or while it starts from a neighbor whose recorded energy is more than the window above the scan's lowest.
10. An amendment, with its redos, takes effect whole or not at all, even if it's killed or the power fails. It changes no recorded energy, shape or ancestry, and stops no run.
11. An older build never ignores or undoes an amendment.
12. A redo leaves exactly one attempt waiting from each neighbor that has an energy, and makes no other.
13. Every recorded answer comes from that run's own calculator, in that same scan. A worker whose scan is gone or replaced records nothing more, even if the new scan has the same plan.
14. A redo never raises an energy, and an equal answer takes the point.
15. No command reads the journal while another is writing it.

## Other rules
- A step is a whole number of degrees that divides 360, up to 180. The grid's angles are its multiples, and are shown from above -180 up to 180. Any spelling is accepted, so 270 is -90.
- `init` makes a new folder, and refuses one that exists, a seed that's off the grid and an empty seed. The grid and the tolerance can't be changed afterward, and a seed can't be removed. A worker that starts before `init` fails, so that a mistyped folder is noticed.
- A scan is the folder that its path led to when the command began. So a copy that's put in its place is another scan, but a journal that's restored within the folder isn't. `amend` stops as a worker does if its scan is gone or replaced. A calculator that's running isn't stopped for that. A scan is gone once its journal is missing or emptied. Until `rm -r` gets that far, a worker may name a missing file instead, or add one, so that `rm` has to be run again.
- Energies are rounded to nine decimal places, and a tie goes to the even one. One beyond ±4,000,000,000, or an empty shape, is a breakdown.
- Only its value matters to an energy, a tolerance or a window, whether it's a plain decimal or has an `e` or `E`, and however long its exponent is. A tolerance or a window isn't rounded, and is refused if it needs more than nine places. Angles, steps and counts are plain integers.
- Of two equal results, the earlier keeps the point, except that a run that began after the point's latest redo takes it from one that began before. That reopens nothing. An improvement of exactly the tolerance reopens nothing.
- A result that's lower, but within the tolerance, is recorded with its shape. So a point always has the lowest energy that was reported for it.
- Small improvements don't add up: each is measured from the point's recorded energy, and not from the one that last reopened its neighbors.
- If a point improves twice before a neighbor has been tried from it, that's one attempt, from the later shape.
- Seeds are tried first, and then the attempts that start from the lowest energy. Those that have broken down since their last answer go last, and a run whose worker was stopped or killed counts as such.
- Only the calculator can say that an attempt has no result. One that breaks down stays owed, so that a broken machine can't use up the scan's attempts. Once only hopeless attempts remain, every worker gives up.
- While another run is in progress, a worker passes over each attempt on which its own calculator has broken down since that attempt's last answer. A worker that's started again has no such memory.
- Whether a breakdown counts toward giving up is settled as the attempt is taken. It doesn't if another run is in progress and the attempt has broken down since its last answer, for any worker.
- A run whose attempt has been set aside meanwhile may still break down, and that counts as usual. But if the scan is then finished, its worker exits with 0 and doesn't give up.
- `amend` exits with 2 for no option, a negative window, `--window` with `--no-window`, or one point that's both skipped and unskipped. It exits with 1 for a point off the grid, or a seed that's empty or can't be read. Those change nothing. If it only fails to print its summary, it exits with 1 and the amendment stands.
- A redo goes by the neighbors that have an energy at that moment, skipped or not. It doesn't unskip its point. A seed's attempt that's still waiting or running there is left as it is.
- A run that was in progress at a redo still counts, though it began with the old settings. So if its answer is lower than the new ones, it keeps the point.
- Amendments take turns with each other and with the workers, who wait while one is written. One that's cut short may leave lines in the journal, which count for nothing, and a seed's file in `shapes/`, which the next seed replaces.
- A scan can finish with points that have no energy, if the calculator answered `none` or attempts are set aside. Their cells in the grid are empty.
- `grid`, `shape` and `ancestry` work during a scan, and say on standard error that it isn't finished.
- `status` shows a dead worker's run as running until another worker notices it. A suspended worker keeps its claim, and one that's suspended in its turn at the journal holds up the rest, even if the scan is then removed.
- A calculator that's stopped gets SIGTERM, and SIGKILL five seconds later. One that leaves a process running for five seconds after it exits has broken down.
- A run that has been ended doesn't count as running. So if the `stet-exec` process that watches a calculator is itself killed with SIGKILL, what the calculator started may outlive the scan. Its answer is never used.
- A run that times out or is stopped has no answer, whatever it has written, and a run's folder is new and empty when it starts.
- A worker that gets SIGTERM, SIGINT or SIGHUP after it has seen its calculator finish still records the answer. It has 15 seconds for that, which a second SIGINT cuts short.
- A bad last line in the journal is taken for a crash's, and its work is done again. Any other damage stops every command, and names its line. That includes a bad line with even one byte after it, and an end that's plainly several lines run together or is over 256 bytes, with or without a line break. To go on, stop the workers, and delete that line and all after it.
- More than one bad line is damage even after a power cut, since it can't be told from losing results that were saved. So on a file system that shows old bytes after a crash, a scan may stop until the rubbish is deleted.
- A journal whose end is lost passes for a crash's. That's one that's cut short, or is damaged within its last 256 bytes. As the one exception to rules 1 and 3, an energy can then rise, or a finished scan reopen, until that work is done again. An amendment that ended there is lost whole, and has to be made again.
- A worker checks a shape just before it would start from it. If that's refused, no run is recorded, so the attempt stays owed with no breakdown, and each worker stops when it comes to that attempt. A shape that nothing needs isn't checked.
- An older scan keeps its format, so older builds can go on sharing it. They can't read a new scan, and say that line 1 of its journal is damaged.
- Builds from before `amend` say that an amendment's first line is damaged, even if it was cut short or changed nothing. A seed that's added to an older scan has a checksum, and so does each shape that wins after that.
- Builds from before `--redo` say that the last line of an amendment that has one is damaged. They can still read any other amendment.
- A calculator inside the scan's folder is refused, and so is a link that leads out of that folder, as to scratch space.
- A command syncs the journal before it shows anything. So a scan has to be copied out of a place where nothing can be synced, such as a squashfs archive, before it can be read.
- Nothing in `runs/` is cleaned up. It can be deleted whenever no worker is running.
- Files follow the umask, so several users can share a scan if theirs lets the group write.
- A wrong command line exits with 2, and any other failure with 1. A signal or a closed pipe ends a command as it does other programs.
