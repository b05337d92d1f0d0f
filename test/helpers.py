"""What the Python scripts share."""
import os
import subprocess
from pathlib import Path

PROGRAM = os.environ["PROGRAM"]
DEMO = Path(__file__).resolve().parent.parent / "demo"


def output(*arguments, code=0, timeout=60):
    """Runs the program, checks its exit code, and returns what it printed."""
    ended = subprocess.run([PROGRAM, *map(str, arguments)], capture_output=True, text=True,
                           timeout=timeout)
    assert ended.returncode == code, (arguments[:8], ended.returncode, ended.stderr[-2000:])
    return ended.stdout


def write_calculator(name, script):
    """Returns its whole path."""
    path = Path(name).resolve()
    path.write_text(script)
    path.chmod(0o755)
    return path
