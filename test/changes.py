#!/usr/bin/env python3
# Plans every wind that --changes allows, at every angle, and with the slack that leaves the most
# choices. Each wind has to be in one row, and no sail may be held past its true wind limit.
import json
import os
import pathlib
import subprocess

example = pathlib.Path(__file__).parent.parent / "examples" / "petrel.json"
boat = json.loads(example.read_text())
sail_limits = {sail["name"]: sail["max_true_wind"] for sail in boat["sails"]}
limits = {
    combination["name"]: min(sail_limits[name] for name in combination["sails"])
    for combination in boat["combinations"]
}

angles = ",".join(str(angle) for angle in range(181))
options = ["--winds", "0", "--angles", angles, "--changes", "0-100", "--slack", "20"]
command = [os.environ["PROGRAM"], example] + options
output = subprocess.run(command, check=True, capture_output=True, encoding="utf-8").stdout
table = output.split("SAIL CHANGES WITHIN 20%\n")[1].split("\n\n")[0]

covered, named = [], set()
for line in table.splitlines()[1:]:
    angle, first, last, hold, _, name = line.split()[:6]
    covered += [(angle, wind) for wind in range(int(first), int(last) + 1)]
    if hold != "-":
        assert int(last) <= int(hold) <= limits[name], line
        named.add(name)

assert covered == [(f"{angle}°", wind) for angle in range(181) for wind in range(101)]
assert {"A5", "SJ", "Storm"} <= named
