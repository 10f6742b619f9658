#!/usr/bin/env python3
# Writes a polar file for every angle and many winds, given backward and with repeats. Each of its
# cells has to be the one that BOAT SPEED shows for the same options.
import os
import pathlib
import subprocess

example = pathlib.Path(__file__).parent.parent / "examples" / "petrel.json"
winds = [f"{half / 2:g}" for half in range(0, 121, 15)]
angles = [str(angle) for angle in range(181)]
options = ["--winds", ",".join(winds[::-1] + ["15.0"]), "--angles", ",".join(angles[::-1] * 2)]


def run(*more):
    command = [os.environ["PROGRAM"], example, *options, *more]
    result = subprocess.run(command, check=True, capture_output=True)
    assert result.stderr == b""
    return result.stdout.decode()


heading, *rows = run().split("BOAT SPEED\n")[1].split("\n\n")[0].splitlines()
shown = {}
for row in rows:
    angle, *cells = row.replace("°", "").replace("unsailable", "0.00").split()
    for wind, cell in zip(heading.split()[1::2], cells):
        assert shown.setdefault((wind, angle), cell) == cell

lines = [["TWA\\TWS"] + winds]
lines += [[angle] + [shown[wind, angle] for wind in winds] for angle in angles]
assert run("--polar") == "".join("\t".join(fields) + "\n" for fields in lines)
