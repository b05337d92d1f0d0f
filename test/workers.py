#!/usr/bin/env python3
"""Runs real workers on the demo, kills some, and checks the outcome against the spec's words."""
import csv
import json
import os
import subprocess
import time
from decimal import Decimal
from pathlib import Path

PROGRAM = os.environ["PROGRAM"]
DEMO = Path(__file__).resolve().parent.parent / "demo"
STEP = 30
TOLERANCE = Decimal("0.3")  # This is large, so that some improvements fall within it.


def output(*arguments):
    return subprocess.check_output([PROGRAM, *map(str, arguments)], text=True, timeout=60)


def start_worker():
    command = [PROGRAM, "work", "scan", "--calculator", DEMO / "toy-calculator"]
    return subprocess.Popen(command, stdout=subprocess.PIPE, stderr=subprocess.DEVNULL, text=True)


def run_workers():
    workers = [start_worker() for _ in range(6)]
    try:
        for _ in range(20):
            time.sleep(0.03)
            victim = workers.pop(0)
            victim.kill()
            victim.communicate()
            workers.append(start_worker())
        for worker in workers:
            summary, _ = worker.communicate(timeout=300)
            assert worker.returncode == 0 and summary == output("status", "scan"), summary
    finally:
        for worker in workers:
            worker.kill()


def on_circle(first, second):
    return (int(first) % 360, int(second) % 360)


def neighbors(point):
    moves = [(STEP, 0), (-STEP, 0), (0, STEP), (0, -STEP)]
    return [on_circle(point[0] + across, point[1] + down) for across, down in moves]


def run_file(run, name):
    return Path(f"scan/runs/{run}/{name}").read_text()


def follow_journal(seed_point):
    """Takes only the order of events from the journal, and each result from its calculator's files.

    Returns each point's lowest energy, the run that found it, and each run's parent."""
    owed, running = {(seed_point, None)}, {}
    lowest, winners, parents = {}, {}, {}
    for line in Path("scan/journal").read_text().splitlines()[1:]:
        [(kind, event)] = json.loads(line.split(" ", 2)[2]).items()
        run = event["run"]
        if kind == "started":
            source = event["attempt"]["source"]
            origin = on_circle(**source["neighbor"]) if "neighbor" in source else None
            running[run] = (on_circle(**event["attempt"]["point"]), origin)
            owed.remove(running[run])
            parents[run] = winners[origin] if origin else None
        elif event["outcome"] == "unanswered":
            owed.add(running.pop(run))
        else:
            point, _ = running.pop(run)
            assert on_circle(*run_file(run, "angles").split()) == point
            seed = (DEMO / "straight.shape").read_text()
            start = run_file(parents[run], "shape") if parents[run] else seed
            assert run_file(run, "start") == start

            found, was = Decimal(run_file(run, "energy")), lowest.get(point, Decimal("inf"))
            if found < was:
                lowest[point], winners[point] = found, run
            if was - found > TOLERANCE:
                owed |= {(neighbor, point) for neighbor in neighbors(point)}
    assert not owed and not running, (owed, running)
    return lowest, winners, parents


output("init", "scan", "--seed", DEMO / "straight.shape", 180, 180,
       "--step", STEP, "--tolerance", TOLERANCE)
run_workers()
lowest, winners, parents = follow_journal((180, 180))

header, *rows = csv.reader(output("grid", "scan").splitlines())
printed = {on_circle(row[0], second): Decimal(cell)
           for row in rows for second, cell in zip(header[1:], row[1:])}
assert printed == lowest and len(printed) == (360 // STEP) ** 2

assert ",beaten" in output("ancestry", "scan"), "no point ever improved, so little was tested"
for point, run in winners.items():
    assert output("shape", "scan", "--at", *point) == run_file(run, "shape")
    expected = []
    while run:
        expected.append(f"run-{run}")
        run = parents[run]
    line = csv.DictReader(output("ancestry", "scan", "--at", *point).splitlines())
    assert [row["shape"] for row in line] == expected + ["seed-0"], point
