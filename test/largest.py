#!/usr/bin/env python3
"""Runs each command on the finest grid, 360 by 360, with half a million runs behind it.

Running that many calculators would take too long, so this writes all but the last few of their
journal lines itself."""
import hashlib
import zlib
from collections import deque
from pathlib import Path

from helpers import output, write_calculator

LEFT_TO_DO = 200
CHECKSUM = hashlib.sha256(b"-1").hexdigest()


def point_json(point):
    return '{"first":%d,"second":%d}' % point


def neighbors(point):
    for across, down in [(1, 0), (-1, 0), (0, 1), (0, -1)]:
        yield ((point[0] + across + 179) % 360 - 179, (point[1] + down + 179) % 360 - 179)


def events():
    owed, solved = deque([((0, 0), '{"seed":0}')]), set()
    run_count = 4 * 360 * 360 + 1 - LEFT_TO_DO
    for run in range(1, run_count + 1):
        point, source = owed.popleft()
        attempt = '{"point":%s,"source":%s}' % (point_json(point), source)
        yield '{"started":{"run":%d,"attempt":%s,"worker":"w"}}' % (run, attempt)
        checksum = "" if point in solved else ',"shape_checksum":"%s"' % CHECKSUM
        yield '{"ended":{"run":%d,"outcome":{"solved":-1}%s}}' % (run, checksum)
        if point in solved:
            continue
        solved.add(point)
        owed.extend((other, '{"neighbor":%s}' % point_json(point)) for other in neighbors(point))
        # Only the latest shapes will be needed, and those around the seed.
        if run <= 5 or run > run_count - 5 * LEFT_TO_DO:
            Path(f"scan/shapes/run-{run}").write_text("-1")


Path("seed").write_text("-1")
write_calculator("flat", '#!/bin/sh\ncd "$1" && cp start shape && cp start energy\n')
output("init", "scan", "--seed", "seed", "0", "0", "--step", "1")
with open("scan/journal", "ab") as journal:
    for number, event in enumerate(events(), 2):
        line = f"{number} {event}".encode()
        journal.write(b"%08x %s\n" % (zlib.crc32(line), line))

summary = "finished: 129600 of 129600 points have an energy, after 518,401 runs\n"
assert output("work", "scan", "--calculator", "./flat") == summary
assert output("status", "scan") == summary
assert output("grid", "scan").count("-1.000000000") == 360 * 360
assert output("ancestry", "scan").count(",best") == 360 * 360
assert output("ancestry", "scan", "--at", "170", "170").count(",best") == 341
assert output("shape", "scan", "--at", "180", "180") == "-1"

# Nearly as many points as a command line can hold, with a seed among them and one beyond.
skipped = [(first, second) for first in range(-179, -79) for second in range(-179, 181)]
skips = [word for point in skipped for word in ["--skip", *map(str, point)]]
seeds = ["--seed", "seed", "-100", "0", "--seed", "seed", "0", "0"]
assert output("amend", "scan", *skips, *seeds, "--window", "0").endswith("1 owed; 1 set aside\n")
summary = summary.replace("401 runs", "402 runs; 1 set aside")
assert output("work", "scan", "--calculator", "./flat") == summary
limits = "window: 0.000000000\n" + "".join(f"skipped: {point}\n" for point in skipped)
assert output("status", "scan") == summary + limits

# As many are redone, along with one that isn't skipped, and so is worked on.
redos = [word for point in [*skipped, (0, 0)] for word in ["--redo", *map(str, point)]]
assert output("amend", "scan", *redos).endswith(" 4 owed; 144001 set aside\n")
assert output("work", "scan", "--calculator", "./flat").endswith("406 runs; 144001 set aside\n")
