"""Photographs a board with a known lens, for large.py and slow/speed.py.

It shares no geometry with the program.
"""
import math
import os
import subprocess
from typing import NamedTuple


class Shot(NamedTuple):
    """How a board is held. Angles are in radians, and the distance is in squares."""
    yaw: float
    pitch: float
    spin: float
    distance: float
    aim_x: float  # These are how far off the axis its middle is, as a share of the distance.
    aim_y: float


class Corner(NamedTuple):
    view: str
    column: int
    row: int
    x: float
    y: float


class Lens(NamedTuple):
    """This has the values in the order that a report gives them."""
    fx: float
    fy: float
    cx: float
    cy: float
    k1: float = 0
    k2: float = 0
    k3: float = 0
    p1: float = 0
    p2: float = 0

    def project(self, u, v):
        r2 = u * u + v * v
        bend = 1 + self.k1 * r2 + self.k2 * r2 * r2 + self.k3 * r2 ** 3
        bent_u = u * bend + 2 * self.p1 * u * v + self.p2 * (r2 + 2 * u * u)
        bent_v = v * bend + self.p1 * (r2 + 2 * v * v) + 2 * self.p2 * u * v
        return self.cx + self.fx * bent_u, self.cy + self.fy * bent_v


def turned(a, b, angle):
    return a * math.cos(angle) - b * math.sin(angle), a * math.sin(angle) + b * math.cos(angle)


class Studio(NamedTuple):
    """A frame, a board, and a detector that adds `noise` pixels and rounds to some `places`."""
    width: int
    height: int
    columns: int
    rows: int
    noise: float
    places: int

    def photograph(self, lens, shot, name, rng):
        """Returns the corners that are in the frame."""
        corners = []
        for row in range(self.rows):
            for column in range(self.columns):
                x, y = turned(column - (self.columns - 1) / 2, row - (self.rows - 1) / 2, shot.spin)
                y, z = turned(y, 0, shot.pitch)
                x, z = turned(x, z, shot.yaw)
                u = (x + shot.aim_x * shot.distance) / (z + shot.distance)
                v = (y + shot.aim_y * shot.distance) / (z + shot.distance)
                seen_x, seen_y = (
                    round(exact + rng.gauss(0, self.noise), self.places) for exact in lens.project(u, v))
                if 0 <= seen_x < self.width and 0 <= seen_y < self.height:
                    corners.append(Corner(name, column, row, seen_x, seen_y))
        return corners

    def calibrate(self, table, *options):
        """Runs the built program, $PROGRAM, and returns its exit code and its report's lines."""
        run = subprocess.run(
            [os.environ["PROGRAM"], "--frame", f"{self.width}x{self.height}", *options],
            input=table, capture_output=True, text=True)
        assert run.stderr == "", run.stderr
        return run.returncode, run.stdout.splitlines()


def table_of(corners):
    return "view,column,row,x,y\n" + "".join(",".join(map(str, corner)) + "\n" for corner in corners)
