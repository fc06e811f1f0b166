// These tests run the real main on a simulated machine. Those of each feature are in scenes/.
import server/scenarios { CommandResult, run_command, start_command, write_file }

pub const row_of_villages = """
  village,x,y,container,stream,sky,plough
  Ash,0,0,pail,beck,sky,
  Birch,2,0,pail,beck,sky,
  Cedar,4,0,bucket,beck,,
  Dale,6,0,pail,,sky,
  Elm,8,0,bucket,brook,sky,
  Fir,10,0,bucket,brook,sky,
  """

// Runs a test's commands on a machine that has a survey in the file "in".
pub fn with_tool(scene: fn()) {
  scenarios.run(main, autostart: false, files: [("in", row_of_villages)], scene)
}

test "each failure has its message and exit code" with scenarios {
  with_tool(() => {
    expect run_command("-", input: "v,x,y,w\nAsh,1,2\n")
      == CommandResult { exit_code: 1, stderr: "isogloss: line 2: expected 4 cells, but found 3\n" }
    write_file("latin1", [u8(0xe9), 0x0a])
    expect run_command("latin1")
      == CommandResult { exit_code: 1, stderr: "isogloss: the survey isn't UTF-8 text\n" }
    expect run_command("x")
      == CommandResult { exit_code: 2, stderr: "isogloss: \"x\": no such file or folder\n" }
    expect run_command("").exit_code == 2
    expect run_command("--help").stdout.contains("usage")
  })
}

test "a reader that goes away ends the tool with 141" with scenarios {
  with_tool(() => {
    process = start_command("in")
    process.close_output()
    expect process.wait_for_exit(1m) == 141
  })
}
