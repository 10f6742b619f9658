#!/usr/bin/env python3
# A polar file with an unsolved cell is only printed if its warning was written.
import json
import os
import pathlib
import subprocess

example = pathlib.Path(__file__).parent.parent / "examples" / "petrel.json"
boat = json.loads(example.read_text())
boat["hull"]["resistance"] = [row for row in boat["hull"]["resistance"] if row[0] <= 9]
pathlib.Path("short.json").write_text(json.dumps(boat))


def run(angles, redirect="", stderr=subprocess.PIPE):
    command = f'exec "$PROGRAM" short.json --polar --winds 12 --angles {angles} {redirect}'
    return subprocess.run(command, shell=True, stdout=subprocess.PIPE, stderr=stderr)


warned = run("42,110")
assert (warned.returncode, warned.stdout) == (0, b"TWA\\TWS\t12\n42\t7.62\n110\t0.00\n"), warned
assert "12 kn, 110°".encode() in warned.stderr, warned

reader, unread_pipe = os.pipe()
os.close(reader)
faults = [{"redirect": "2>&-"}, {"redirect": "2</dev/null"}, {"stderr": unread_pipe}]
if os.path.exists("/dev/full"):
    faults.append({"redirect": "2>/dev/full"})

for fault in faults:
    lost, solved = run("42,110", **fault), run("42", **fault)
    assert (lost.returncode, lost.stdout) == (3, b""), lost
    assert (solved.returncode, solved.stdout) == (0, b"TWA\\TWS\t12\n42\t7.62\n"), solved
