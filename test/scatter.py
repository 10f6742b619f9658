#!/usr/bin/env python3
# A measured resistance table has scatter, or is rounded. It may take at most five times as long as
# the same rows on a smooth curve. Time is the processor's, so other work on the machine is left out.
import json
import os
import pathlib
import random
import resource
import subprocess

example = pathlib.Path(__file__).parent.parent / "examples" / "petrel.json"
boat = json.loads(example.read_text())
curve = boat["hull"]["resistance"]


def smooth(speed):
    (x0, y0), (x1, y1) = next(pair for pair in zip(curve, curve[1:]) if speed <= pair[1][0])
    return y0 + (y1 - y0) * (speed - x0) / (x1 - x0)


# `measure` takes a row's position and its resistance on the example's curve.
def seconds(rows_per_knot, wind, measure):
    speeds = [at / rows_per_knot for at in range(24 * rows_per_knot + 1)]
    boat["hull"]["resistance"] = [[x, measure(at, smooth(x))] for at, x in enumerate(speeds)]
    pathlib.Path("measured.json").write_text(json.dumps(boat))
    before = resource.getrusage(resource.RUSAGE_CHILDREN).ru_utime
    command = [os.environ["PROGRAM"], "measured.json", "--polar", "--winds", wind]
    assert subprocess.run(command, check=True, capture_output=True).stderr == b""
    return resource.getrusage(resource.RUSAGE_CHILDREN).ru_utime - before


rng = random.Random(1)
kinds = {
    "1% up and down": lambda at, y: round(y * (1 + 0.01 * (-1) ** at)),
    "2% up and down": lambda at, y: y * (1 + 0.02 * (-1) ** at),
    "2% at random": lambda _, y: y * rng.uniform(0.98, 1.02),
    "rounded to 10 N": lambda _, y: round(y, -1),
    "rounded to 100 N": lambda _, y: round(y, -2),
}

for rows_per_knot, wind in [(2, "14"), (10, "10,20"), (25, "30"), (100, "16")]:
    usual = seconds(rows_per_knot, wind, lambda _, y: y)
    for kind, measure in kinds.items():
        ratio = seconds(rows_per_knot, wind, measure) / usual
        assert ratio <= 5, f"{rows_per_knot} rows a knot, {kind}: {ratio:.1f} times as long"
