"""Runs the built program, $PROGRAM, for the scripts beside this one."""
import os
import subprocess
import time
from typing import NamedTuple

PROGRAM = os.environ["PROGRAM"]


class Render(NamedTuple):
    png: bytes
    seconds: float
    peak_bytes: int


def output_of(*arguments, piped=None):
    command = [PROGRAM, *arguments]
    return subprocess.run(command, input=piped, check=True, capture_output=True, text=True).stdout


def measured_render(label, drawing, *options, cores=None):
    """Renders a drawing, which has to succeed, and prints its time and memory after the label."""
    with open("drawing", "w") as file:
        file.write(drawing)
    command = [PROGRAM, "render", "drawing", "-o", "out.png", *options]
    start = time.monotonic()
    child = subprocess.Popen(command, env=os.environ | ({"STET_CORES": str(cores)} if cores else {}))
    _, status, usage = os.wait4(child.pid, 0)
    seconds, peak = time.monotonic() - start, usage.ru_maxrss * 1024
    print(f"{label}, {cores or 'all'} cores: {seconds:.2f} s, {peak >> 20} MB")
    assert status == 0
    with open("out.png", "rb") as file:
        return Render(file.read(), seconds, peak)
