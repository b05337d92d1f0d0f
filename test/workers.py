#!/usr/bin/env python3
"""Runs real workers on several scans, kills some, and checks each against the spec's words."""
import csv
import json
import os
import re
import subprocess
import time
from collections import Counter
from dataclasses import dataclass, field
from decimal import Decimal
from pathlib import Path

from helpers import DEMO, PROGRAM, output, write_calculator

KILLS = 20

# The toy calculator, except that it never solves a first angle of 90, sometimes gives up, and
# sometimes breaks down. It then leaves an energy that would win if it were believed.
UNRELIABLE = """#!/bin/sh
"$TOY" "$1" && cd "$1" || exit
read -r first second < angles
name=${1##*/}
case $first,$((${name%-*} % 17)) in
  *,2) echo -99 > energy; touch broke; exit 7 ;;
  *,7) echo -99 > energy; touch broke; : > shape ;;
  *,8) echo -99 > energy; touch broke; kill -s KILL $$ ;;
  *,12) echo -99 Eh > energy; touch broke ;;
  90,* | *,15) echo none > energy ;;
esac
"""


def on_circle(first, second):
    return (int(first) % 360, int(second) % 360)


@dataclass
class Amendment:
    seeds: list = field(default_factory=list)
    skip: list = field(default_factory=list)
    unskip: list = field(default_factory=list)
    window: Decimal = None  # An infinite one stands for --no-window.
    redo: list = field(default_factory=list)

    def options(self):
        for index, (shape, point) in enumerate(self.seeds):
            Path(f"late-{index}").write_text(shape)
            yield from ["--seed", f"late-{index}", *point]
        for option, points in [("--skip", self.skip), ("--unskip", self.unskip),
                               ("--redo", self.redo)]:
            for point in points:
                yield from [option, *point]
        if self.window is not None:
            yield from ["--window", self.window] if self.window.is_finite() else ["--no-window"]


@dataclass
class Scan:
    folder: str
    steps: tuple
    tolerance: Decimal
    seeds: list  # Each is a shape and a point.
    calculator: Path
    amendments: list = field(default_factory=list)  # These are made as the workers run.

    def init(self):
        options = ["--step", self.steps[0], "--second-step", self.steps[1]]
        for index, (shape, point) in enumerate(self.seeds):
            Path(f"seed-{index}").write_text(shape)
            options += ["--seed", f"seed-{index}", *point]
        output("init", self.folder, "--tolerance", self.tolerance, *options)

    def start_worker(self):
        command = [PROGRAM, "work", self.folder, "--calculator", self.calculator,
                   "--max-breakdowns", "1000"]
        with open(f"{self.folder}.log", "a") as log:
            return subprocess.Popen(command, stdout=subprocess.PIPE, stderr=log, text=True)

    def run_workers(self):
        workers = [self.start_worker() for _ in range(6)]
        try:
            for kill in range(KILLS):
                time.sleep(0.03)
                if kill % 3 == 0 and kill // 3 < len(self.amendments):
                    output("amend", self.folder, *self.amendments[kill // 3].options())
                victim = workers.pop(0)
                victim.kill()
                victim.communicate()
                workers.append(self.start_worker())
            for worker in workers:
                summary, _ = worker.communicate(timeout=300)
                assert worker.returncode == 0
                assert summary == output("status", self.folder).splitlines(True)[0], summary
        finally:
            for worker in workers:
                worker.kill()

    def amend_and_finish(self, amendment):
        self.amendments.append(amendment)
        output("amend", self.folder, *amendment.options())
        with self.start_worker() as worker:
            assert worker.wait(timeout=60) == 0

    def points(self):
        return {(first, second) for first in range(0, 360, self.steps[0])
                for second in range(0, 360, self.steps[1])}

    def neighbors(self, point):
        moves = [(self.steps[0], 0), (-self.steps[0], 0), (0, self.steps[1]), (0, -self.steps[1])]
        return [on_circle(point[0] + across, point[1] + down) for across, down in moves]

    def run_file(self, run, name):
        # A run whose worker was killed at once has no folder.
        [folder] = list(Path(self.folder).glob(f"runs/{run}-*")) or [Path("missing")]
        return folder / name

    def all_seeds(self):
        return self.seeds + [seed for amendment in self.amendments for seed in amendment.seeds]

    def shape(self, name):
        kind, number = name.split("-")
        if kind == "seed":
            return self.all_seeds()[int(number)][0]
        return self.run_file(number, "shape").read_text()

    def events(self):
        for line in Path(f"{self.folder}/journal").read_text().splitlines()[1:]:
            [(kind, event)] = json.loads(line.split(" ", 2)[2]).items()
            yield kind, event


class Model:
    """Takes the order of events from the journal, and each result from its calculator's files."""

    def __init__(self, scan):
        self.scan = scan
        self.pending, self.skipped, self.window, self.seed_count = set(), set(), Decimal("inf"), 0
        self.running, self.lowest, self.winners, self.parents = {}, {}, {}, {}
        self.outdated = set()  # The runs that began before their point was redone.
        self.news = {}  # How each solved run's line should end.
        self.amend(Amendment(scan.seeds))
        amendments = list(scan.amendments)
        self.seen = Counter()
        for kind, event in scan.events():
            if kind == "started":
                self.start(event["run"], event["attempt"])
            elif kind == "ended":
                self.end(event["run"], event["outcome"])
            elif event["at"] + len(event["text"]) == event["of"]:
                self.amend(amendments.pop(0))
        assert not amendments and not self.running, (amendments, self.running)
        assert all(self.is_set_aside(*attempt) for attempt in self.pending), self.pending
        assert self.seen["abandoned"] <= KILLS, "a living worker's answer was thrown away"

    def amend(self, amendment):
        for _, point in amendment.seeds:
            self.pending.add((on_circle(*point), f"seed-{self.seed_count}"))
            self.seed_count += 1
        self.skipped |= {on_circle(*point) for point in amendment.skip}
        self.skipped -= {on_circle(*point) for point in amendment.unskip}
        if amendment.window is not None:
            self.window = amendment.window
        for point in {on_circle(*point) for point in amendment.redo}:
            self.pending |= {(point, neighbor) for neighbor in self.scan.neighbors(point)
                             if neighbor in self.lowest}
            self.outdated |= {f"run-{run}" for run, (at, _) in self.running.items() if at == point}
            if point in self.winners:
                self.outdated.add(self.winners[point])

    def is_set_aside(self, point, origin):
        is_seed = isinstance(origin, str)
        return point in self.skipped or (
            not is_seed and self.lowest[origin] - min(self.lowest.values()) > self.window)

    def start(self, run, attempt):
        [(kind, source)] = attempt["source"].items()
        origin = f"seed-{source}" if kind == "seed" else on_circle(**source)
        assert f"run-{run}" not in self.parents
        self.running[run] = (on_circle(**attempt["point"]), origin)
        assert not self.is_set_aside(*self.running[run]), run
        self.pending.remove(self.running[run])
        self.parents[f"run-{run}"] = origin if kind == "seed" else self.winners[origin]

    def end(self, run, outcome):
        point, origin = self.running.pop(run)
        broke = self.scan.run_file(run, "broke").exists()
        if outcome == "unanswered":
            self.pending.add((point, origin))
            self.seen["broke down" if broke else "abandoned"] += 1
            return

        angles, start, answer = (self.scan.run_file(run, name).read_text()
                                 for name in ["angles", "start", "energy"])
        assert not broke and on_circle(*angles.split()) == point
        assert start == self.scan.shape(self.parents[f"run-{run}"])
        assert (outcome == "no_result") == (answer == "none\n")
        if answer == "none\n":
            self.seen["no result"] += 1
            return

        found, was = Decimal(answer), self.lowest.get(point, Decimal("inf"))
        is_redone = self.winners.get(point) in self.outdated and f"run-{run}" not in self.outdated
        self.news[run] = f"{found:z.9f}"
        if is_redone and found > was:
            self.news[run] += f", but the point keeps {was:z.9f} from before the redo"
        is_renewed = is_redone and found == was
        self.seen["renewed"] += is_renewed
        if found < was or is_renewed:
            self.lowest[point], self.winners[point] = found, f"run-{run}"
            self.seen["beaten"] += was.is_finite()
        if was - found > self.scan.tolerance:
            self.pending |= {(neighbor, point) for neighbor in self.scan.neighbors(point)}


def check_reports(scan, model):
    summary, *limits = output("status", scan.folder).splitlines()
    assert summary.endswith(f" runs; {len(model.pending)} set aside" if model.pending else " runs")
    skipped = sorted(tuple(180 - (180 - angle) % 360 for angle in point) for point in model.skipped)
    window = [f"window: {model.window:.9f}"] if model.window.is_finite() else []
    assert limits == window + [f"skipped: {point}" for point in skipped], limits

    header, *rows = csv.reader(output("grid", scan.folder).splitlines())
    cells = {on_circle(row[0], second): cell
             for row in rows for second, cell in zip(header[1:], row[1:], strict=True)}
    assert set(cells) == scan.points()
    assert {point: Decimal(cell) for point, cell in cells.items() if cell} == model.lowest

    tree = list(csv.DictReader(output("ancestry", scan.folder).splitlines()))
    standings = Counter(row["standing"] for row in tree)
    assert standings == Counter(seed=len(scan.all_seeds()), best=len(model.winners),
                                beaten=model.seen["beaten"])
    assert all(row["parent"] == model.parents.get(row["shape"], "") for row in tree)

    for point, winner in model.winners.items():
        assert output("shape", scan.folder, "--at", *point) == scan.shape(winner)
        expected = [winner]
        while expected[-1] in model.parents:
            expected.append(model.parents[expected[-1]])
        line = csv.DictReader(output("ancestry", scan.folder, "--at", *point).splitlines())
        assert [row["shape"] for row in line] == expected, point


def check_log(scan, model):
    """A worker that's killed may not get to print its last line."""
    printed = {}
    for line in Path(f"{scan.folder}.log").read_text().splitlines():
        if match := re.fullmatch(r"run (\d+): \(.*\) from .*?: (-?\d+\.\d{9}.*)", line):
            printed[int(match[1])] = match[2]
    for run, news in printed.items():
        assert news == model.news[run], (run, news, model.news[run])
    assert len(printed) >= len(model.news) - KILLS


def check_against_model(scan):
    model = Model(scan)
    check_reports(scan, model)
    check_log(scan, model)
    return model


def run_and_check(scan):
    scan.init()
    scan.run_workers()
    return check_against_model(scan)


toy, unreliable = DEMO / "toy-calculator", write_calculator("unreliable", UNRELIABLE)
os.environ["TOY"] = str(toy)
straight, twisted = (DEMO / "straight.shape").read_text(), "0 0 -60\n"

# The tolerance is large, so that some improvements fall within it.
square = run_and_check(Scan("square", (30, 30), Decimal("0.3"), [(straight, (180, 180))], toy))
assert len(square.lowest) == 12 * 12
assert square.seen["beaten"], "no point ever improved, so little was tested"

# Two seeds share a point, and one can't be solved. The far side of 90 is reached by wrapping around.
seeds = [(straight, (0, 0)), (twisted, (360, 0)), (twisted, (-45, 200)), (straight, (90, 40))]
oblong = run_and_check(Scan("oblong", (45, 40), Decimal("0.01"), seeds, unreliable))
assert all(oblong.seen[what] for what in ["beaten", "broke down", "no result"]), oblong.seen
assert not any(first == 90 for first, _ in oblong.lowest)

# Along the first angle, both of a point's neighbors are the same one.
seeds = [(straight, (180, 0)), (twisted, (0, -120))]
narrow = run_and_check(Scan("narrow", (180, 20), Decimal(0), seeds, unreliable))
assert narrow.seen["broke down"] and narrow.seen["no result"], narrow.seen

# A wall goes up and is partly taken down, as the window moves. The scan ends with limits in force.
wall = [(first, second) for first in [120, -120] for second in range(0, 360, 30)]
amendments = [
    Amendment(skip=wall, window=Decimal(1)),
    Amendment(seeds=[(twisted, (60, 60)), (straight, (120, 0))]),
    Amendment(window=Decimal("inf")),
    Amendment(unskip=wall[12:], skip=[(180, 180)], window=Decimal(0)),
    Amendment(seeds=[(twisted, (0, 0))], window=Decimal("4.5")),
]
steered = run_and_check(
    Scan("steered", (30, 30), Decimal("0.01"), [(straight, (180, 180))], unreliable, amendments))
assert {point in steered.skipped for point, _ in steered.pending} == {True, False}, steered.pending

# Every point is redone several times as the work goes on, and once more when it's finished.
scan = Scan("redone", (60, 60), Decimal("0.01"), [(straight, (180, 180))], unreliable)
everywhere = sorted(scan.points())
scan.amendments = [
    Amendment(redo=everywhere),
    Amendment(redo=everywhere, skip=[(0, 0)], window=Decimal(2)),
    Amendment(redo=everywhere * 2, seeds=[(twisted, (60, 60))]),
    Amendment(redo=everywhere, window=Decimal("inf")),
]
run_and_check(scan)
scan.amend_and_finish(Amendment(redo=everywhere))
redone = check_against_model(scan)
assert redone.seen["renewed"], redone.seen
assert any("keeps" in news for news in redone.news.values())
