#!/usr/bin/env python3
"""Runs the built program on long sessions with a 20-megapixel camera and a 17x12 board."""
import random
import sys

from studio import Corner, Lens, Shot, Studio, table_of

VIEWS = int(sys.argv[1]) if len(sys.argv) > 1 else 500

STUDIO = Studio(width=5472, height=3648, columns=17, rows=12, noise=0.2, places=3)
CENTERED = Lens(fx=3660.0, fy=3655.0, cx=2750.0, cy=1810.0, k1=-0.27, k2=0.11)
DECENTERED = CENTERED._replace(k3=-0.01, p1=0.001, p2=-0.0007)

SAME_WAY = "NO CALIBRATION: the views all face the same way"


def session(views, lens=CENTERED, steepest=0.6):
    rng = random.Random(1)
    corners = []
    for view in range(views):
        shot = Shot(
            yaw=rng.uniform(-steepest, steepest), pitch=rng.uniform(-steepest, steepest),
            spin=rng.uniform(-3, 3), distance=rng.uniform(25, 45),
            aim_x=rng.uniform(-0.7, 0.7), aim_y=rng.uniform(-0.45, 0.45))
        corners += STUDIO.photograph(lens, shot, f"v{view}", rng)
    return corners


def renumbered(corners, row_of):
    return [corner._replace(row=row_of(corner)) for corner in corners]


def with_doubled_rows(corners, name):
    return renumbered(corners, lambda corner: corner.row * (2 if corner.view == name else 1))


def expect_verdict(verdict, corners, *options):
    """Checks the last line and the exit code, and returns the report."""
    code, report = STUDIO.calibrate(table_of(corners), *options)
    assert (code, report[-1]) == (0 if verdict == "PASS" else 1, verdict), report[-20:]
    return report


def expect_lens(report, lens, tolerances):
    found = [float(line.split()[-3]) for line in report[1:1 + len(tolerances)]]
    for value, true, tolerance in zip(found, lens, tolerances):
        assert abs(value - true) < tolerance, found


def split_at_map(report):
    """Returns the lines above a 26x26 map's letters, its cells, and the line under it."""
    top = report.index("Corners in each part of the frame") + 2
    cells = [cell for row in report[top:top + 26] for cell in row.split()[1:]]
    return report[:top - 1], cells, report[top + 26]


def good_views_get_their_lens_and_each_corner_is_counted(corners, report):
    expect_lens(report, CENTERED, [0.5] * 4 + [2e-4] * 2)
    _, counts, _ = split_at_map(report)
    assert sum(map(int, counts)) == len(corners)


def a_quota_brackets_the_short_cells_and_changes_nothing_else(corners, report):
    quota = 50 * len(corners) // (100 * 26 * 26)
    tables, counts, _ = split_at_map(report)
    strict = expect_verdict("FAIL", corners, "--grid", "26x26", "--min-share", "50")
    strict_tables, marked, meaning = split_at_map(strict)
    assert strict_tables == tables
    assert marked == [f"[{count}]" if int(count) < quota else count for count in counts], marked
    assert meaning == f"  [n] is a required cell that's under the quota of {quota}."


def parallel_boards_get_no_calibration():
    expect_verdict(SAME_WAY, session(VIEWS, steepest=0))
    expect_verdict(SAME_WAY, session(VIEWS // 5, DECENTERED, steepest=0), "--distortion", "full")


def a_skipped_row_in_every_tenth_view_is_no_tilt():
    corners = renumbered(
        session(VIEWS // 5, steepest=0),
        lambda corner: corner.row + (corner.view.endswith("0") and corner.row >= 6))
    code, report = STUDIO.calibrate(table_of(corners))
    assert code == 1 and report[-1].startswith("NO CALIBRATION"), report[-20:]


def an_odd_view_is_found_among_20_usable_views_and_a_scrap():
    corners = with_doubled_rows(session(20), "v2") + [Corner("scrap", 0, 0, 9, 9)]
    report = expect_verdict("NO CALIBRATION: one view doesn't fit the others", corners)
    assert "  1. Retake v2: without it, the other views fit within the limit." in report, report[-20:]


def no_odd_view_is_looked_for_among_21():
    corners = with_doubled_rows(session(21), "v2")
    expect_verdict("NO CALIBRATION: the views don't determine the lens", corners)


def full_recovers_a_decentered_lens():
    report = expect_verdict("PASS", session(VIEWS, DECENTERED), "--grid", "26x26", "--distortion", "full")
    expect_lens(report, DECENTERED, [0.5] * 4 + [2e-4] * 3 + [2e-5] * 2)


def radial_sends_a_decentered_lens_to_full():
    code, report = STUDIO.calibrate(table_of(session(VIEWS // 5, DECENTERED)))
    assert code == 1 and report[-3].startswith("  1. Run again with --distortion full"), report[-20:]


def main():
    corners = session(VIEWS)
    report = expect_verdict("PASS", corners, "--grid", "26x26")
    good_views_get_their_lens_and_each_corner_is_counted(corners, report)
    a_quota_brackets_the_short_cells_and_changes_nothing_else(corners, report)
    parallel_boards_get_no_calibration()
    a_skipped_row_in_every_tenth_view_is_no_tilt()
    an_odd_view_is_found_among_20_usable_views_and_a_scrap()
    no_odd_view_is_looked_for_among_21()
    full_recovers_a_decentered_lens()
    radial_sends_a_decentered_lens_to_full()


main()
