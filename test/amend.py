#!/usr/bin/env python3
"""Tries a window on the demo, and kills a large amendment as it's written."""
import csv
import os
import shutil
import subprocess
from decimal import Decimal
from pathlib import Path

from helpers import DEMO, PROGRAM, output, write_calculator


def run_demo(folder):
    """Returns the number of runs so far, and the grid's cells."""
    summary = output("work", folder, "--calculator", DEMO / "toy-calculator", timeout=200)
    rows = list(csv.reader(output("grid", folder).splitlines()))[1:]
    runs = int(summary.split("after ")[1].split()[0].replace(",", ""))
    return runs, [cell for row in rows for cell in row[1:]]


def test_window():
    for folder in ["unlimited", "limited"]:
        output("init", folder, "--seed", DEMO / "straight.shape", 180, 180, "--tolerance", "0.001")
    _, expected = run_demo("unlimited")
    output("amend", "limited", "--window", 4)
    runs, cells = run_demo("limited")
    assert runs < 2000 and "" in cells, runs
    output("amend", "limited", "--no-window")
    runs, cells = run_demo("limited")
    assert runs < 2900 and len(cells) == 576, runs
    for found, wanted in zip(cells, expected, strict=True):
        assert abs(Decimal(found) - Decimal(wanted)) <= Decimal("0.01"), (found, wanted)


def test_kills():
    write_calculator("hopeless", '#!/bin/sh\necho none > "$1/energy"\n')
    command = ["amend", "scan", "--window", "2"]
    for index in range(50):
        name = f"{index:0200}"
        Path(name).write_text(f"shape {index}")
        command += ["--seed", name, str(index), "90"]
    for index in range(1000):
        command += ["--skip", str(index % 360), str(-1 - index // 360)]

    def new_scan():
        shutil.rmtree("scan", ignore_errors=True)
        output("init", "scan", "--seed", DEMO / "straight.shape", 0, 0, "--step", 1)

    def progress():
        return os.path.getsize("scan/journal") + 1000 * len(os.listdir("scan/shapes"))

    def shown():
        return output("status", "scan", code=3), output("ancestry", "scan")

    new_scan()
    start, before = progress(), shown()
    output(*command)
    end, after = progress(), shown()
    assert after[0].count("skipped: ") == 1000 and after[1].count(",seed\n") == 51

    for target in [*range(start, end, (end - start) // 15), end]:
        new_scan()
        with subprocess.Popen([PROGRAM, *command], stdout=subprocess.DEVNULL) as amending:
            while amending.poll() is None and progress() < target:
                pass
            amending.kill()
        assert shown() in [before, after]
        runs = 52 if shown() == after else 2
        assert output("work", "scan", "--calculator", "./hopeless").startswith("finished")
        output("amend", "scan", "--seed", DEMO / "straight.shape", 1, 1)
        assert output("work", "scan", "--calculator", "./hopeless").endswith(f" {runs} runs\n")


test_window()
test_kills()
