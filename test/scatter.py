#!/usr/bin/env python3
# A measured resistance table has scatter. It may take at most five times as long as the same rows
# without any. Time is the processor's, so that other work on the machine doesn't count.
import json
import os
import pathlib
import resource
import subprocess

example = pathlib.Path(__file__).parent.parent / "examples" / "petrel.json"
boat = json.loads(example.read_text())
curve = boat["hull"]["resistance"]


def smooth(speed):
    (x0, y0), (x1, y1) = next(pair for pair in zip(curve, curve[1:]) if speed <= pair[1][0])
    return y0 + (y1 - y0) * (speed - x0) / (x1 - x0)


# `measure` takes a row's position and its resistance on the example's curve.
def seconds(rows_per_knot, measure):
    speeds = [at / rows_per_knot for at in range(24 * rows_per_knot + 1)]
    boat["hull"]["resistance"] = [[x, measure(at, smooth(x))] for at, x in enumerate(speeds)]
    pathlib.Path("measured.json").write_text(json.dumps(boat))
    before = resource.getrusage(resource.RUSAGE_CHILDREN).ru_utime
    command = [os.environ["PROGRAM"], "measured.json", "--polar", "--winds", "10,20"]
    assert subprocess.run(command, check=True, capture_output=True).stderr == b""
    return resource.getrusage(resource.RUSAGE_CHILDREN).ru_utime - before


ratio = seconds(10, lambda at, y: round(y * (1 + 0.01 * (-1) ** at))) / seconds(10, lambda _, y: y)
assert ratio <= 5, f"it took {ratio:.1f} times as long"
