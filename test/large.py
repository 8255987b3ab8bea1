#!/usr/bin/env python3
"""Runs the built program on long sessions with a 20-megapixel camera and a 17x12 board."""
import math
import os
import random
import subprocess
import sys

WIDTH, HEIGHT = 5472, 3648
FX, FY, CX, CY, K1, K2 = 3660.0, 3655.0, 2750.0, 1810.0, -0.27, 0.11
DECENTERED = {"k3": -0.01, "p1": 0.001, "p2": -0.0007}


def turned(a, b, angle):
    return a * math.cos(angle) - b * math.sin(angle), a * math.sin(angle) + b * math.cos(angle)


def session(views, steepest, k3=0, p1=0, p2=0):
    """Returns a line of the table for each corner that's in the frame."""
    rng = random.Random(1)
    lines = []
    for view in range(views):
        yaw, pitch = (rng.uniform(-steepest, steepest) for _ in range(2))
        spin, distance = rng.uniform(-3, 3), rng.uniform(25, 45)
        aim_x, aim_y = rng.uniform(-0.7, 0.7), rng.uniform(-0.45, 0.45)
        for row in range(12):
            for column in range(17):
                x, y = turned(column - 8, row - 5.5, spin)
                y, z = turned(y, 0, pitch)
                x, z = turned(x, z, yaw)
                u = (x + aim_x * distance) / (z + distance)
                v = (y + aim_y * distance) / (z + distance)
                r2 = u * u + v * v
                bend = 1 + K1 * r2 + K2 * r2 * r2 + k3 * r2 ** 3
                bent_u = u * bend + 2 * p1 * u * v + p2 * (r2 + 2 * u * u)
                bent_v = v * bend + p1 * (r2 + 2 * v * v) + 2 * p2 * u * v
                seen_x = round(CX + FX * bent_u + rng.gauss(0, 0.2), 3)
                seen_y = round(CY + FY * bent_v + rng.gauss(0, 0.2), 3)
                if 0 <= seen_x < WIDTH and 0 <= seen_y < HEIGHT:
                    lines.append(f"v{view},{column},{row},{seen_x},{seen_y}\n")
    return lines


def calibrate(lines, *options):
    run = subprocess.run(
        [os.environ["PROGRAM"], "--frame", f"{WIDTH}x{HEIGHT}", *options],
        input="view,column,row,x,y\n" + "".join(lines), capture_output=True, text=True)
    assert run.stderr == "", run.stderr
    return run.returncode, run.stdout.splitlines()


views = int(sys.argv[1]) if len(sys.argv) > 1 else 500

lines = session(views, steepest=0.6)
code, report = calibrate(lines, "--grid", "26x26")
assert (code, report[-1]) == (0, "PASS"), report[-20:]
lens = [float(line.split()[-3]) for line in report[1:7]]
for found, true, tolerance in zip(lens, [FX, FY, CX, CY, K1, K2], [0.5] * 4 + [2e-4] * 2):
    assert abs(found - true) < tolerance, lens

top = report.index("Corners in each part of the frame") + 2
counts = [int(count) for row in report[top:top + 26] for count in row.split()[1:]]
assert sum(counts) == len(lines)

# A quota brackets the cells that are under it, and leaves the lens, the views and the counts alone.
quota = 50 * len(lines) // (100 * 26 * 26)
code, strict = calibrate(lines, "--grid", "26x26", "--min-share", "50")
assert (code, strict[-1]) == (1, "FAIL"), strict[-20:]
assert strict[:top - 1] == report[:top - 1]
marked = [count for row in strict[top:top + 26] for count in row.split()[1:]]
assert marked == [f"[{count}]" if count < quota else f"{count}" for count in counts], marked
assert strict[top + 26] == f"  [n] is a required cell that's under the quota of {quota}."

code, report = calibrate(session(views, steepest=0))
assert (code, report[-1]) == (1, "NO CALIBRATION: the views all face the same way"), report[-20:]

# Every tenth view skips a row number, and so looks tilted.
skipping = []
for line in session(views // 5, steepest=0):
    view, column, row, position = line.split(",", 3)
    skips = view.endswith("0") and int(row) >= 6
    skipping.append(f"{view},{column},{int(row) + skips},{position}")
code, report = calibrate(skipping)
assert code == 1 and report[-1].startswith("NO CALIBRATION"), report[-20:]


def with_doubled_rows(lines, name):
    cells = [line.split(",", 3) for line in lines]
    return [f"{view},{column},{int(row) * (2 if view == name else 1)},{position}"
            for view, column, row, position in cells]


# An odd view is looked for among 20 usable views, whatever else the table has, but not among 21.
code, report = calibrate(with_doubled_rows(session(20, steepest=0.6), "v2") + ["scrap,0,0,9,9\n"])
assert "  1. Retake v2: without it, the other views fit within the limit." in report, report[-20:]
assert (code, report[-1]) == (1, "NO CALIBRATION: one view doesn't fit the others"), report[-20:]
code, report = calibrate(with_doubled_rows(session(21, steepest=0.6), "v2"))
assert (code, report[-1]) == (1, "NO CALIBRATION: the views don't determine the lens"), report[-20:]

lines = session(views, steepest=0.6, **DECENTERED)
code, report = calibrate(lines, "--grid", "26x26", "--distortion", "full")
assert (code, report[-1]) == (0, "PASS"), report[-20:]
lens = [float(line.split()[-3]) for line in report[1:10]]
truth = [FX, FY, CX, CY, K1, K2, *DECENTERED.values()]
for found, true, tolerance in zip(lens, truth, [0.5] * 4 + [2e-4] * 3 + [2e-5] * 2):
    assert abs(found - true) < tolerance, lens

code, report = calibrate(session(views // 5, steepest=0.6, **DECENTERED))
assert code == 1 and report[-3].startswith("  1. Run again with --distortion full"), report[-20:]

code, report = calibrate(session(views // 5, steepest=0, **DECENTERED), "--distortion", "full")
assert (code, report[-1]) == (1, "NO CALIBRATION: the views all face the same way"), report[-20:]
