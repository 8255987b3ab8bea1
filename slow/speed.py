#!/usr/bin/env python3
"""Checks that 2,000 clean views take under ten seconds, however they face.

It measures real time, so run it on an idle machine: PROGRAM=tmp/main slow/speed.py
"""
import math
import pathlib
import random
import sys
import time

sys.path.insert(0, str(pathlib.Path(__file__).resolve().parent.parent / "test"))
from studio import Lens, Shot, Studio, table_of

STUDIO = Studio(width=1920, height=1080, columns=9, rows=6, noise=0.15, places=2)

# Each has a focal length, k1, k2, and how far off the axis the frame's sides are.
LENSES = {"plain": (1500, -0.2, 0.06, 0.5), "wide": (850, -0.3, 0.06, 1.5), "pinhole": (900, 0, 0, 0.5)}

SAME_WAY = "NO CALIBRATION: the views all face the same way"
TWO_WAYS = "NO CALIBRATION: the views face fewer than three ways"
UNDETERMINED = "NO CALIBRATION: the views don't determine the lens"

# Each gives a view's yaw and pitch in degrees, and has the last line that's expected.
FACINGS = {
    "every way": (lambda view: (30 * math.cos(view), 30 * math.sin(view)), "PASS"),
    "one way": (lambda view: (20, 10), SAME_WAY),
    "two ways": (lambda view: [(0, 0), (20, 20)][view % 2], TWO_WAYS),
    "three ways at last": (lambda view: (-30, 0) if view == 1999 else [(0, 0), (20, 20)][view % 2], "PASS"),
}


def table(lens, facing):
    focal, k1, k2, reach = lens
    known = Lens(fx=focal, fy=focal, cx=960, cy=540, k1=k1, k2=k2)
    rng = random.Random(1)
    corners = []
    for view in range(2000):
        yaw, pitch = map(math.radians, facing(view))
        shot = Shot(
            yaw, pitch, spin=0, distance=rng.uniform(12, 20),
            aim_x=rng.uniform(-reach, reach), aim_y=rng.uniform(-reach, reach) * 9 / 16)
        corners += STUDIO.photograph(known, shot, f"v{view}", rng)
    return table_of(corners)


for lens_name, lens in LENSES.items():
    for facing_name, (facing, verdict) in FACINGS.items():
        corners = table(lens, facing)
        for distortion in ["radial", "full"]:
            start = time.monotonic()
            _, report = STUDIO.calibrate(corners, "--distortion", distortion)
            seconds = time.monotonic() - start
            print(f"{lens_name}, {facing_name}, {distortion}: {seconds:.1f} s", flush=True)
            if (lens_name, facing_name) == ("pinhole", "two ways"):
                # These leave the focal length free, so the reason depends on where the fit stops.
                assert report[-1] in (TWO_WAYS, UNDETERMINED), report[-20:]
            else:
                assert report[-1] == verdict, report[-20:]
            assert seconds < 10
            if verdict == "PASS":
                focal, error = map(float, report[1].split()[-3:-1])
                assert abs(focal - lens[0]) < 4 * error, report[:8]
