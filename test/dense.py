#!/usr/bin/env python3
# Runs the built program on tables as fine as a designer's software writes them. The rows that are
# added lie on the example's own lines, so every printed speed has to stay the same.
import json
import os
import pathlib
import subprocess

example = pathlib.Path(__file__).parent.parent / "examples" / "petrel.json"


def refined(rows, step):
    finer = []
    for (x0, y0), (x1, y1) in zip(rows, rows[1:]):
        count = round((x1 - x0) / step)
        finer += [[x0 + (x1 - x0) * i / count, y0 + (y1 - y0) * i / count] for i in range(count)]
    return finer + [rows[-1]]


def speeds_in_hundredths(path):
    winds = ",".join(str(wind) for wind in range(4, 56, 6))
    angles = ",".join(str(angle) for angle in range(181))
    command = [os.environ["PROGRAM"], path, "--winds", winds, "--angles", angles]
    output = subprocess.run(command, check=True, capture_output=True, encoding="utf-8").stdout
    assert "UNSOLVED" not in output
    rows = output.split("BOAT SPEED\n")[1].splitlines()[1:182]
    cells = [cell for row in rows for cell in row.split()[1:]]
    return [None if cell == "unsailable" else round(float(cell) * 100) for cell in cells]


boat = json.loads(example.read_text())
for table, step in [("resistance", 0.05), ("righting_moment", 0.5), ("heel_drag", 0.5)]:
    boat["hull"][table] = refined(boat["hull"][table], step)
for sail in boat["sails"]:
    sail["lift"], sail["drag"] = refined(sail["lift"], 1), refined(sail["drag"], 1)
pathlib.Path("dense.json").write_text(json.dumps(boat))

plain, dense = speeds_in_hundredths(example), speeds_in_hundredths("dense.json")
assert len(plain) == len(dense) == 9 * 181
for a, b in zip(plain, dense):
    # The last digit may round the other way.
    assert a == b or (a is not None and b is not None and abs(a - b) == 1), (a, b)
