# Notes

## Open questions about the spec
None.

## Rules that must always hold
1. A point's recorded energy never rises, whatever order results arrive in, and not even by a redo. It's the lowest that was reported there, so a result that's lower by no more than the tolerance is still recorded, with its shape.
2. Of two equal answers, the earlier keeps the point, except that a run that began after the point's latest redo takes it from one that began before.
3. A point's first result, or an improvement beyond the tolerance, reopens its four neighbors, including those across the wraparound. No other result does, not even an improvement of exactly the tolerance.
4. The scan is never declared finished while an attempt is running or owed, and once it's finished it stays finished until an amendment makes an attempt owed.
5. No attempt is lost: it's owed, set aside or running until a calculator answers it, even if its worker is killed or the power fails. Only the calculator can say that it has no result.
6. No two workers are given the same owed attempt.
7. An attempt is never started while it's set aside, and is owed again as soon as the limits allow.
8. An attempt that always crashes doesn't, by being retried, cost workers while other runs are in progress. Nor is it retried forever.
9. Each calculation starts from a seed or from a neighbor's best shape, and every winning shape can be traced back to a seed.
10. Every shape that's printed or started from is the one that was saved. One from before checksums is at least never empty.
11. Every recorded answer comes from that run's own calculator, in that same scan. A worker or `amend` whose scan is gone or replaced records nothing more, even if the new scan has the same plan.
12. An amendment, with its redos, takes effect whole or not at all, even if it's killed or the power fails. It changes no recorded energy, shape or ancestry, and stops no run.
13. A redo leaves exactly one attempt waiting from each neighbor that has an energy at that moment, skipped or not, and makes no other.
14. An older build never ignores or undoes what it can't read. One from before checksums refuses line 1 of a new scan. One from before `amend` refuses an amendment's first line, even if that was cut short or changed nothing. One from before `--redo` refuses the last line of an amendment only if it has a redo.
15. No command reads the journal while another is writing it.

A journal that loses its end is the one exception to rules 1 and 4. README.md says how that can happen, under "Limits".

## Other rules

### Numbers
- The grid's angles are the multiples of its step, and are shown from above -180 up to 180. An angle is a plain integer, and any is accepted for its direction, so 270 is -90.
- Only its value matters to an energy, a tolerance or a window, whether it's a plain decimal or has an `e` or `E`, and however long its exponent is.
- Energies are rounded to nine decimal places, and a tie goes to the even one. One beyond ±4,000,000,000, or an empty shape, is a breakdown. A tolerance or a window isn't rounded, and is refused if it's negative or needs more than nine places.

### Making and amending a scan
- `init` makes a new folder, and refuses one that exists, a seed that's off the grid and an empty seed. The grid and the tolerance can't be changed afterward, and a seed can't be removed. A worker that starts before `init` fails, so that a mistyped folder is noticed.
- `amend` exits with 2 for no option, a negative window, `--window` with `--no-window`, or one point that's both skipped and unskipped. It exits with 1 for a point off the grid, or a seed that's empty or can't be read. Those change nothing. If it only fails to print its summary, it exits with 1 and the amendment stands.
- A redo doesn't unskip its point, or cancel a seed's attempt that's waiting or running there.
- An amendment that's cut short may leave lines in the journal, which count for nothing, and a seed's file in `shapes/`, which the next seed replaces.

### Attempts and breakdowns
- If a point improves twice before a neighbor has been tried from it, that's one attempt, from the later shape.
- Seeds are tried first, and then the attempts that start from the lowest energy. Those that have broken down since their last answer go last, and a run whose worker was stopped or killed counts as such.
- A worker only remembers its own breakdown on an attempt until that attempt is next answered, or the worker is started again.
- Whether a breakdown counts toward giving up is settled as the attempt is taken. It doesn't if another run is in progress and the attempt has broken down since its last answer, for any worker. It still does if the attempt is set aside as it runs, but if the scan is then finished, its worker exits with 0.
- A worker checks a shape just before it would start from it. If that's refused, no run is recorded, so the attempt stays owed with no breakdown, and each worker stops when it comes to that attempt. A shape that nothing needs isn't checked.

### Processes
- `status` shows a dead worker's run as running until another worker notices it.
- A calculator that's stopped gets SIGTERM, and SIGKILL five seconds later, and its run has no answer. One that leaves a process running for five seconds after it exits has broken down.
- A worker that gets SIGTERM, SIGINT or SIGHUP after it has seen its calculator finish still records the answer. It has 15 seconds for that, which a second SIGINT cuts short.
- If the `stet-exec` process that watches a calculator is itself killed with SIGKILL, what the calculator started may outlive the scan. Its run is ended all the same, and its answer is never used.

### The scan's folder
- A bad last line in the journal is taken for a crash's, and its work is done again. Anything more is damage, even after a power cut, since it can't be told from losing results that were saved. That includes a bad line with even one byte after it, and an end that's plainly several lines run together or is over 256 bytes, with or without a line break. So on a file system that shows old bytes after a crash, a scan may stop until the rubbish is deleted.
- A scan is the folder that its path led to when the command began. So a copy that's put in its place is another scan, but a journal that's restored within the folder isn't.
- A scan is gone once its journal is missing or emptied. Until `rm -r` gets that far, a worker may name a missing file instead, or add one, so that `rm` has to be run again. A command that's waiting behind a suspended worker goes on waiting.
- A command syncs the journal before it shows anything. So a scan has to be copied out of a place where nothing can be synced, such as a squashfs archive, before it can be read.
- A link that leads out of the scan's folder is refused, even one to scratch space.
- Nothing in `runs/` is cleaned up. It can be deleted whenever no worker is running.
- Files follow the umask, so several users can share a scan if theirs lets the group write.
