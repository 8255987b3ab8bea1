// These tests run the real main on a simulated machine.
import server/scenarios { CommandResult, run_command, start_command }

const header = "view,column,row,x,y\n"

fn with_tool(scene: fn()) {
  scenarios.run(
    main,
    autostart: false,
    files: [("one.csv", "view,column,row,x,y\na,0,0,1,1\n")],
    scene,
  )
}

fn refused(message: Str) -> CommandResult {
  CommandResult { exit_code: 2, stderr: "calibrate: {message}\n" }
}

test "the table comes from a file or from standard input" with scenarios {
  with_tool(() => {
    from_file = run_command("--frame 640x480 one.csv")
    expect from_file.stdout == "   A  B  C  D\n1  1  0  0  0\n2  0  0  0  0\n3  0  0  0  0\n"
    expect run_command("--frame 640x480", input: "{header}a,0,0,1,1\n") == from_file
    expect run_command("--frame 640x480 -", input: "{header}a,0,0,1,1\n") == from_file
  })
}

test "bad input is refused, with its line" with scenarios {
  with_tool(() => {
    expect run_command("--frame 640x480 x") == refused(`"x": no such file or folder`)
    expect run_command("--frame 640x480", input: [0xff]) == refused("the table isn't UTF-8 text")
    expect run_command("--frame 640x480", input: "{header}a,0,0,700,1\n")
      == refused("line 2: the corner is outside the frame")
  })
}

test "a reader that goes away ends the tool with 141" with scenarios {
  with_tool(() => {
    process = start_command("--frame 640x480 one.csv")
    process.close_output()
    expect process.wait_for_exit(1m) == 141
  })
}
