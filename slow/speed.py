#!/usr/bin/env python3
"""Checks that 2,000 clean views take under ten seconds, however they face.

It measures real time, so run it on an idle machine: PROGRAM=tmp/main slow/speed.py
"""
import math
import os
import random
import subprocess
import time

# Each has a focal length, k1, k2, and how far off the axis the frame's sides are.
LENSES = {"plain": (1500, -0.2, 0.06, 0.5), "wide": (850, -0.3, 0.06, 1.5), "pinhole": (900, 0, 0, 0.5)}

SAME_WAY = "NO CALIBRATION: the views all face the same way"
TWO_WAYS = "NO CALIBRATION: the views face fewer than three ways"
UNDETERMINED = "NO CALIBRATION: the views don't determine the lens"

# Each gives a view's yaw and pitch in degrees, and has the last line that's expected.
FACINGS = {
    "every way": (lambda view: (30 * math.cos(view), 30 * math.sin(view)), "PASS"),
    "one way": (lambda view: (20, 10), SAME_WAY),
    "two ways": (lambda view: [(0, 0), (20, 20)][view % 2], TWO_WAYS),
    "three ways at last": (lambda view: (-30, 0) if view == 1999 else [(0, 0), (20, 20)][view % 2], "PASS"),
}


def turned(a, b, degrees):
    angle = math.radians(degrees)
    return a * math.cos(angle) - b * math.sin(angle), a * math.sin(angle) + b * math.cos(angle)


def table(lens, facing):
    focal, k1, k2, reach = lens
    rng = random.Random(1)
    lines = ["view,column,row,x,y\n"]
    for view in range(2000):
        (yaw, pitch), distance = facing(view), rng.uniform(12, 20)
        aim_x, aim_y = rng.uniform(-reach, reach), rng.uniform(-reach, reach) * 9 / 16
        for row in range(6):
            for column in range(9):
                y, z = turned(row - 2.5, 0, pitch)
                x, z = turned(column - 4, z, yaw)
                u = (x + aim_x * distance) / (z + distance)
                v = (y + aim_y * distance) / (z + distance)
                r2 = u * u + v * v
                scale = focal * (1 + k1 * r2 + k2 * r2 * r2)
                seen_x = round(960 + scale * u + rng.gauss(0, 0.15), 2)
                seen_y = round(540 + scale * v + rng.gauss(0, 0.15), 2)
                if 0 <= seen_x < 1920 and 0 <= seen_y < 1080:
                    lines.append(f"v{view},{column},{row},{seen_x},{seen_y}\n")
    return "".join(lines)


for lens_name, lens in LENSES.items():
    for facing_name, (facing, verdict) in FACINGS.items():
        corners = table(lens, facing)
        for distortion in ["radial", "full"]:
            start = time.monotonic()
            run = subprocess.run(
                [os.environ["PROGRAM"], "--frame", "1920x1080", "--distortion", distortion],
                input=corners, capture_output=True, text=True)
            seconds, report = time.monotonic() - start, run.stdout.splitlines()
            print(f"{lens_name}, {facing_name}, {distortion}: {seconds:.1f} s", flush=True)
            if (lens_name, facing_name) == ("pinhole", "two ways"):
                # These leave the focal length free, so the reason depends on where the fit stops.
                assert report[-1] in (TWO_WAYS, UNDETERMINED), report[-20:]
            else:
                assert report[-1] == verdict, report[-20:]
            assert seconds < 10
            if verdict == "PASS":
                focal, error = map(float, report[1].split()[-3:-1])
                assert abs(focal - lens[0]) < 4 * error, report[:8]
