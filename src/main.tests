// These tests run the real main on a simulated machine.
import random
import server/scenarios { CommandResult, run_command, start_command }
import ./fixtures { saved, usual }
import ./studio { Optics, good_shots }

const header = "view,column,row,x,y\n"

const six_views: [u8] = embed "../examples/six-views.csv"

fn with_tool(scene: fn()) {
  scenarios.run(main, autostart: false, files: [("six.csv", six_views)], scene)
}

// Returns the example's table, without the views whose names have this word.
fn example_without(word: Str) -> Text {
  six_views.utf8_lossy()
    .lines()
    .filter(line => not line.contains(word))
    .map(line => "{line}\n")
    .join("")
}

fn refused(message: Str) -> CommandResult {
  CommandResult { exit_code: 2, stderr: "calibrate: {message}\n" }
}

// Runs the tool on a saved table, and compares all that it prints with a saved report. The report's
// name starts with its table's, as "bold.share-40" does with "bold".
fn expect_report(name: Str, options: Str, exit_code: u8) {
  (table, _) = name.cut('.')
  with_tool(() => {
    expect run_command(options, input: saved("{table}.csv"))
      == CommandResult { exit_code, stdout: saved("{name}.out") }
  })
}

// Input, options and output

test "a good camera passes, from a file or from standard input" with scenarios {
  with_tool(() => {
    passed = CommandResult { stdout: saved("six-views.out") }
    expect run_command("--frame 1280x720 six.csv") == passed
    expect run_command("--frame 1280x720", input: six_views) == passed
    expect run_command("--frame 1280x720 -", input: six_views) == passed
    expect run_command("--frame 1280x720 --distortion radial six.csv") == passed
  })
}

test "options that make no sense are refused" with scenarios {
  with_tool(() => {
    expect run_command("--frame 3x3") == refused("--grid is finer than the frame (see --help)")
    expect run_command("--frame 640x480 --optional E1")
      == refused("an --optional cell is outside the grid (see --help)")
    expect run_command("--frame 640x480 --max-error 0")
      == refused("--max-error: must be above 0 (see --help)")
    expect run_command("--frame 640x480 --distortion fisheye")
      == refused("--distortion has to be one of radial, full (see --help)")
    for radial in ["", " --distortion radial"] {
      expect run_command("--frame 640x480 --max-doubt 2{radial}")
        == refused("--max-doubt needs --distortion full (see --help)")
    }

    for limit in ["0", "-1", "inf", "nan", "1e999"] {
      run = run_command("--frame 640x480 --distortion full --max-doubt {limit}")
      expect run.exit_code == 2 and run.stderr.starts_with("calibrate: --max-doubt")
    }
  })
}

test "the share is a whole number from 1 to 100" with scenarios {
  with_tool(() => {
    for share in [
      "0", "101", "-1", "12.5", "10.0", "1e1", "10%", "ten", "", "99999999999999999999",
    ] {
      run = run_command("--frame 1280x720 --min-share={share}", input: saved("two-views.csv"))
      expect run.exit_code == 2 and run.stdout == ""
      expect run.stderr.starts_with("calibrate: --min-share")
    }

    expect run_command("--frame 1280x720 --min-share 1 six.csv").exit_code == 0
    expect run_command("--frame 1280x720 --grid 1x1 --min-share 100 six.csv").exit_code == 0
  })
}

test "bad input is refused, with its line" with scenarios {
  with_tool(() => {
    expect run_command("--frame 640x480 x") == refused(`"x": no such file or folder`)
    expect run_command("--frame 640x480", input: [0xff]) == refused("the table isn't UTF-8 text")
    expect run_command("--frame 640x480", input: "{header}a,0,0,700,1\n")
      == refused("line 2: the corner is outside the frame")
    expect run_command("--frame 1280x720", input: "{header}v1,0,0,10,10\nv1,1,0,1280,10\n")
      == refused("line 3: the corner is outside the frame")

    noted = "note,view,column,row,x,y,note\na,v1,0,0,10,10,b\na,v1,1,0,left,10,b\n"
    expect run_command("--frame 1280x720", input: noted)
      == refused(`x: must be a number, on line 3`)
  })
}

test "ignored columns may share a name, and the five that are read may not" with scenarios {
  table = saved("three-ways.csv")
  lines = table.lines()
  noted = "Note,{lines[0]},note,note\n" + lines[1..].map(line => "a,{line},b,c\n").join("")
  with_tool(() => {
    expect run_command("--frame 1920x1080", input: noted)
      == CommandResult { stdout: saved("three-ways.out") }
    expect run_command("--frame 1920x1080", input: "view,column,row,x,y,X\nv1,0,0,10,10,20\n")
      == refused("two columns have the same name, on line 1")
  })
}

test "a view's name can't forge a verdict" with scenarios {
  with_tool(() => {
    input = six_views.utf8_lossy().replace("leaning", "\"x\nPASS\n\u{1b}[2J\"")
    failed = run_command("--frame 1280x720 --max-error 0.1", input: input)
    expect failed.stdout.contains("Views needed\n  1. Retake bottom-left:")
    expect not failed.stdout.lines().has("PASS") and not failed.stdout.contains("\u{1b}")
  })
}

test "a reader that goes away ends the tool with 141" with scenarios {
  with_tool(() => {
    process = start_command("--frame 1280x720 six.csv")
    process.close_output()
    expect process.wait_for_exit(1m) == 141
  })
}

// Whatever the table, the program has to end with a report or a message, and never with a panic.
fn expect_sound_report(table: Str) {
  parsed = views.parse(table, usual.frame) catch _ { return }
  for distortion in Distortion.all {
    held_to = Standard { ..usual, distortion }
    text = report.render(inspection.inspect(parsed, held_to), held_to)
    expect not text.contains("NaN") and not text.contains(" inf")
  }
}

test "a damaged table doesn't crash the program" (position: u16, new_byte: u8?) {
  var input = copy example_without("right").bytes
  index = Int(position) % input.size
  if new_byte is some(byte) { input[index] = byte } else { input.truncate(index) }
  expect_sound_report(input.utf8_lossy())
}

// Each of these views passes for a board, but no one camera could have taken them all.
test "views from impossible cameras don't crash the program" (seed: u32) {
  var rng = random.new(seed), table = "{header}"
  for view in 0..rng.between(3, 5) {
    first = [0, 65533][rng.below(2)]
    size = [1e-150, 1e-6, 1.0, 50.0, 50.0, 100.0][rng.below(6)]
    (left, top) = if size < 1.0 { (0.0, 0.0) } else { (700.0 * rng.float(), 100.0 * rng.float()) }
    (shear, lean, noise) = (rng.float(), F64(rng.below(3)) * rng.float(), F64(rng.below(2)) * 0.05)
    for corner in 0..rng.between(6, 9) {
      (column, row) = (corner % 3, corner / 3)
      scale = size / (1.0 + lean * F64(column))
      x = left + scale * (F64(column) + shear * F64(row) + noise * rng.float())
      table += "v{view},{first + column},{row},{x},{top + scale * F64(row)}\n"
    }
  }

  expect_sound_report(table)
}

// The lens

test "a decentered lens passes with the full model" with scenarios {
  expect_report("decentered.full", "--frame 5472x3648 --distortion full", exit_code: 0)
}

test "perfect views through a wide lens get that lens, and no retakes" with scenarios {
  (input, focal) = each((saved("wide-850.csv"), 850.0), (saved("wide-950.csv"), 950.0))
  with_tool(() => {
    run = run_command("--frame 1920x1080 --distortion {each("radial", "full")}", input: input)
    for line in run.stdout.lines()[1..3] {
      expect line.starts_with("  focal length")
      expect line.words().get(4)?.to_float() is some(found) and found.is_near(focal, 0.5)
    }

    expect not run.stdout.contains("Retake") and not run.stdout.contains("Run again")
  })
}

// Only the second outward fit, from the best lens so far, finds this one.
test "four views at the edges of a very wide lens get that lens" with scenarios {
  expect_report("wide-595", "--frame 1920x1080", exit_code: 1)
}

test "slight tilts fail, with how uncertain the focal length is" with scenarios {
  expect_report("slight-tilts", "--frame 1280x720", exit_code: 1)
}

// No calibration

test "two views get a map and their mappings' errors, but no lens" with scenarios {
  with_tool(() => {
    two = run_command("--frame 1280x720", input: example_without("-"))
    expect two.exit_code == 1
    expect two.stdout.starts_with(
      "Views      corners  mapping error (px)\n  middle        54               0.588\n"
    )
    expect two.stdout.contains("2  [0]  ") and not two.stdout.contains("focal length")
    expect two.stdout.ends_with("\nNO CALIBRATION: fewer than three views are usable\n")
    expect run_command("--frame 1280x720", input: header).exit_code == 1
  })
}

test "views that all face the same way get no calibration" with scenarios {
  expect_report("one-way", "--frame 1280x720", exit_code: 1)
}

test "views that face two ways get no calibration, with either distortion" with scenarios {
  expect_report("two-ways", "--frame 1920x1080", exit_code: 1)
  expect_report("two-ways-noisy.full", "--frame 1920x1080 --distortion full", exit_code: 1)
}

test "noise doesn't get two ways a calibration through a lens with no distortion" with scenarios {
  with_tool(() => {
    run = run_command("--frame 1920x1080", input: saved("two-ways-pinhole.csv"))
    expect run.exit_code == 1
    expect run.stdout.ends_with("\nNO CALIBRATION: the views face fewer than three ways\n")
  })
}

test "one view that faces a third way is enough" with scenarios {
  expect_report("three-ways", "--frame 1920x1080", exit_code: 0)
}

test "a domed board that always faces the same way gets no calibration" with scenarios {
  expect_report("domed", "--frame 1920x1080", exit_code: 1)
}

test "parallel boards with a misplaced corner get no lens, and its view is named" with scenarios {
  with_tool(() => {
    input = saved("moved-corner.csv")
    spoiled = run_command("--frame 1280x720 --max-error {each(0.5, 100.0)}", input: input)
    expect spoiled.exit_code == 1 and not spoiled.stdout.contains("focal length")
    expect spoiled.stdout.contains("Check the corners of v0, which fit too badly")
    expect spoiled.stdout.ends_with(
      "\nNO CALIBRATION: the views that fit well don't determine the lens\n"
    )
  })
}

test "a misfit that gives the second direction is retaken and checked" with scenarios {
  expect_report("second-way-misfit", "--frame 1280x720", exit_code: 1)
}

// Bad views, and whom to blame

test "each kind of unusable view is listed with its reason, and doesn't stop a pass"
    with scenarios {
  expect_report("unusable-views", "--frame 1280x720", exit_code: 0)
}

test "the error limit can be tightened" with scenarios {
  with_tool(() => {
    failed = run_command("--frame 1280x720 --max-error 0.213 six.csv")
    expect failed.exit_code == 1
    expect failed.stdout.contains("0.216  over the limit")
      and failed.stdout.count("  over the limit\n") == 1
    expect failed.stdout.contains("Retake bottom-left:") and failed.stdout.count("Retake") == 1
  })
}

test "the error limit is half a pixel unless another is given" with scenarios {
  (shift, error, exit_code) = each((3.7, "0.49", 0), (3.8, "0.50", 1))
  var session = Optics {}.session(good_shots), input = "{header}"
  session[1].corners[20].seen.x += shift
  for view in session {
    for corner in view.corners {
      input += "{view.name},{corner.column},{corner.row},{corner.seen.x},{corner.seen.y}\n"
    }
  }

  with_tool(() => {
    by_default = run_command("--frame 1280x720", input: input)
    expect by_default.stdout.contains("30       {error}")
    expect by_default.exit_code == exit_code
    expect by_default == run_command("--frame 1280x720 --max-error 0.5", input: input)
    expect run_command("--frame 1280x720 --max-error 0.51", input: input).exit_code == 0
  })
}

test "with radial, a decentered lens is told to run again with full" with scenarios {
  expect_report("decentered", "--frame 5472x3648", exit_code: 1)
}

test "with radial, a view that full wouldn't fit either is retaken" with scenarios {
  expect_report("one-bad-view", "--frame 1280x720", exit_code: 1)
}

test "two bad views are both retaken, the worse one first" with scenarios {
  expect_report("two-bad-views", "--frame 1280x720", exit_code: 1)
}

test "one misnumbered view is the only one to retake" with scenarios {
  expect_report("misnumbered", "--frame 1920x1080", exit_code: 1)
}

test "through a wide lens, a misnumbered view and an empty cell are both named" with scenarios {
  expect_report("misnumbered-wide", "--frame 1920x1080", exit_code: 1)
}

test "a camera with an odd view and a lens still fails, with its tables" with scenarios {
  expect_report("misnumbered-fail", "--frame 1920x1080", exit_code: 1)
}

// An outward fit suits each of these a little better, but its lens is too long or bends too little.
test "misnumbered views keep their fit, unless a better one has a wide lens" with scenarios {
  expect_report(each("misnumbered-three", "misnumbered-parallel"), "--frame 1280x720", exit_code: 1)
}

// Empty cells and the quota

test "empty cells fail a camera, unless they're optional" with scenarios {
  with_tool(() => {
    input = example_without("right") + "stray,0,0,1200,700\n"
    failed = run_command("--frame 1280x720 --optional d1", input: input)
    expect failed.exit_code == 1 and failed.stdout.ends_with("\nFAIL\n")
    expect failed.stdout.contains("unusable: it has fewer than 6 corners")
    expect failed.stdout.contains("""
            A   B   C      D
        1  27  19   5    (0)
        2  24  47  39    [0]
        3  27  16  10  [0]+1
      """)

    expect run_command(
      "--frame 1280x720 --optional D1 --optional D2 --optional D3",
      input: input,
    ).exit_code == 0
    expect run_command("--frame 1280x720 --grid 2x2", input: input).exit_code == 0
  })
}

test "views that barely reach a cell fail a quota" with scenarios {
  expect_report("timid.share-10", "--frame 1280x720 --min-share 10", exit_code: 1)
}

test "a cell that has just the quota is covered" with scenarios {
  expect_report("bold.share-40", "--frame 1280x720 --min-share 40", exit_code: 0)
}

test "a cell that's one corner under the quota is short" with scenarios {
  expect_report("bold.share-41", "--frame 1280x720 --min-share 41", exit_code: 1)
}

test "optional cells count toward the quota, and unusable views don't" with scenarios {
  expect_report(
    "with-scrap.share-30",
    "--frame 1280x720 --grid 3x3 --optional B1 --min-share 30",
    exit_code: 1,
  )
}

test "the quota holds when there's no calibration" with scenarios {
  expect_report("two-views.share-50", "--frame 1280x720 --grid 2x2 --min-share 50", exit_code: 1)
}

test "a share that rounds down to nothing still asks for one corner" with scenarios {
  with_tool(() => {
    input = each(example_without("right"), "{header}")
    plain = run_command("--frame 1280x720", input: input)
    stdout = plain.stdout.replace(
      "[0] is a required cell that's empty.",
      "[n] is a required cell that's under the quota of 1.",
    )

    expect run_command("--frame 1280x720 --min-share 1", input: input)
      == CommandResult { exit_code: 1, stdout }
  })
}

// Folds and doubts

test "cells beyond the last corner are doubtful" with scenarios {
  expect_report("short-of-corners.full", "--frame 1280x720 --distortion full", exit_code: 1)
}

test "optional cells and a higher limit let doubtful views pass" with scenarios {
  expect_report(
    "short-of-corners.full-lenient",
    "--frame 1280x720 --distortion full --optional A1 --optional A3 --max-doubt 2.5",
    exit_code: 0,
  )
}

test "the doubt's limit can be set, and with no required cell there's no doubt" with scenarios {
  with_tool(() => {
    (options, input) = ("--frame 1280x720 --distortion full", saved("short-of-corners.csv"))
    expect run_command("{options} --max-doubt 2.755", input: input).exit_code == 1
    expect run_command("{options} --max-doubt 2.765", input: input).exit_code == 0

    free = run_command("{options} --grid 1x1 --optional A1", input: input)
    expect free.exit_code == 0 and free.stdout.contains("\n  worst doubt (px)               -\n")
  })
}

test "a bad view is retaken before any doubt is mentioned" with scenarios {
  expect_report("one-bad-view.full", "--frame 1280x720 --distortion full", exit_code: 1)
}

test "empty, folded and doubtful cells are named in that order" with scenarios {
  expect_report("folding.full", "--frame 1280x720 --distortion full", exit_code: 1)
}

test "short cells aren't named again as uncertain" with scenarios {
  expect_report(
    "timid-decentered.full-share-15",
    "--frame 1280x720 --distortion full --min-share 15",
    exit_code: 1,
  )
}
