# Notes

## Open questions about the spec
- **Is a result recorded if it's lower, but within the tolerance?** Here it is, with its shape, so a point always has the lowest energy that was reported for it. It reopens nothing.
- **Do small improvements add up?** Here they don't: each is measured from the point's recorded energy. So a point can creep down by more than the tolerance in all without reopening its neighbors.
- **Does an attempt whose calculator crashed count as done?** Here it stays owed, so that one broken machine can't use up the scan's attempts. Only the calculator can say that an attempt has no result.

## Rules that must always hold
1. A point's recorded energy never rises, whatever order results arrive in.
2. A point's first result, or an improvement beyond the tolerance, reopens its four neighbors, including those across the wraparound. No other result reopens anything.
3. The scan is never declared finished while an attempt is running or owed, and once it's finished it stays finished.
4. No attempt is lost: it's owed or running until a calculator answers it, even if its worker is killed or the power fails.
5. No two workers are given the same owed attempt.
6. Each calculation starts from a seed or from a neighbor's best shape, and every winning shape can be traced back to a seed.
