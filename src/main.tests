// These tests run the real main on a simulated machine. Those of each feature are in scenes/.
import server/scenarios { CommandResult, read_file, run_command, start_command, write_file }

pub const row_of_villages = """
  village,x,y,container,stream,sky,plough
  Ash,0,0,pail,beck,sky,
  Birch,2,0,pail,beck,sky,
  Cedar,4,0,bucket,beck,,
  Dale,6,0,pail,,sky,
  Elm,8,0,bucket,brook,sky,
  Fir,10,0,bucket,brook,sky,
  """

// Runs a test's commands on a machine that has a survey in the file "in".
pub fn with_tool(scene: fn()) {
  scenarios.run(main, autostart: false, files: [("in", row_of_villages)], scene)
}

test "the report has each line and its exceptions" with scenarios {
  expected = """
    container: bucket / pail
      6 of 6 villages answered.
      Best line: x = 3
        bucket where x > 3 (4 villages)
        pail where x < 3 (2 villages)
      1 exception:
        Dale  (6, 0)  says pail
      No perfect straight division exists, since the hulls with these corners overlap:
        bucket  (4, 0) (10, 0)
        pail    (0, 0) (6, 0)

    stream: beck / brook
      5 of 6 villages answered.
      Best line: x = 6
        beck where x < 6 (3 villages)
        brook where x > 6 (2 villages)
      No exceptions.

    sky: no boundary
      Every village that answered says sky.

    plough: no boundary
      No village answered.

    No two words split the villages nearly alike.

    """
  with_tool(() => {
    expect run_command("in --no-maps") == CommandResult { stdout: expected }
    expect run_command("- --no-maps", input: row_of_villages) == CommandResult { stdout: expected }
  })
}

test "words that split the villages alike are grouped" with scenarios {
  input = """
    v,x,y,one,two,three,four
    A,0,0,a,z,p,s
    B,0,1,a,z,q,s
    C,1,0,a,z,p,t
    D,2,1,b,y,q,t
    E,2,0,b,,p,t
    """
  with_tool(() => {
    expect run_command("- --no-maps", input: input).stdout.ends_with("""
      Group 1: at least 100% alike, compared in at least 4 villages
        one: a / b
        two: y / z

      In no group:
        three: p / q
        four: s / t

      """)
    expect run_command("- --alike 50", input: input).stdout.contains("""
      Group 1: at least 50% alike, compared in at least 4 villages
        one: a / b
        two: y / z
        four: s / t
      """)
    expect run_command("in --alike 0").exit_code == 2
    expect run_command("in --alike 101").exit_code == 2
  })
}

// Ten villages in a row, in which container and stream are 80% alike. `cowshed` has the answers for
// a third thing, with a comma between each village's and the next's.
fn with_cowshed(cowshed: Str) -> Text {
  var survey = "village,x,y,container,stream,cowshed\n"
  for i, answer in cowshed.split(',').list() {
    container = if i < 5 { "pail" } else { "bucket" }
    stream = if i < 6 { "beck" } else { "brook" }
    survey.add("V{i},{2 * i},0,{container},{stream},{answer}\n")
  }

  survey
}

test "a word with two answers doesn't break up a well-attested group" with scenarios {
  expected = """
    container: bucket / pail
      10 of 10 villages answered.
      Best line: x = 9
        bucket where x > 9 (5 villages)
        pail where x < 9 (5 villages)
      No exceptions.

    stream: beck / brook
      10 of 10 villages answered.
      Best line: x = 11
        beck where x < 11 (6 villages)
        brook where x > 11 (4 villages)
      No exceptions.

    cowshed: byre / shippon
      2 of 10 villages answered.
      Best line: x = 9
        byre where x < 9 (1 village)
        shippon where x > 9 (1 village)
      No exceptions.

    Group 1: at least 80% alike, compared in at least 10 villages
      container: bucket / pail
      stream: beck / brook

    In no group:
      cowshed: byre / shippon

    """
  with_tool(() => {
    expect run_command("- --no-maps", input: with_cowshed(",,,,byre,shippon,,,,"))
      == CommandResult { stdout: expected }
  })
}

test "a word with fewer answers still wins if its pair is stronger" with scenarios {
  input = with_cowshed(",,byre,byre,byre,shippon,shippon,shippon,,")
  with_tool(() => {
    expect run_command("- --no-maps", input: input).stdout.ends_with("""
      Group 1: at least 100% alike, compared in at least 6 villages
        container: bucket / pail
        cowshed: byre / shippon

      In no group:
        stream: beck / brook

      """)
  })
}

test "two villages are enough for a group" with scenarios {
  input = with_cowshed(",,,,byre,shippon,,,,").replace("beck", "").replace("brook", "")
  with_tool(() => {
    expect run_command("- --no-maps", input: input).stdout.ends_with("""
      Group 1: at least 100% alike, compared in at least 2 villages
        container: bucket / pail
        cowshed: byre / shippon

      """)
  })
}

test "equal strengths are settled by name, and printed in the order of the columns" with scenarios {
  input = """
    village,x,y,stream,container,child
    Ash,0,0,beck,pail,bairn
    Birch,2,0,beck,pail,bairn
    Cedar,4,0,beck,pail,bairn
    Dale,6,0,beck,pail,bairn
    Elm,8,0,beck,pail,child
    Fir,10,0,beck,bucket,child
    Glen,12,0,brook,bucket,child
    Holt,14,0,brook,bucket,child
    Ings,16,0,brook,bucket,child
    Jura,18,0,brook,bucket,child
    """
  with_tool(() => {
    printed = run_command("- --no-maps", input: input).stdout
    expect printed.starts_with("stream: beck / brook\n")
    expect printed.ends_with("""
      Group 1: at least 80% alike, compared in at least 10 villages
        container: bucket / pail
        child: bairn / child

      In no group:
        stream: beck / brook

      """)
  })
}

test "each of three words stands against the others" with scenarios {
  input = "v,x,y,w\nA,0,0,a\nB,2,0,a\nC,4,0,b\nD,6,0,c\nE,8,0,c\n"
  with_tool(() => {
    printed = run_command("-", input: input).stdout
    expect printed.contains("w: a / other words\n  5 of 5 villages answered.\n  Best line: x = 3\n")
    expect printed.contains("w: c / other words\n  5 of 5 villages answered.\n  Best line: x = 5\n")
    expect printed.contains("""
      w: b / other words
        5 of 5 villages answered.
        Best line: x = -1
          It leaves every village that counts on the side of other words. No line between them does as well.
        1 exception:
          C  (4, 0)  says b
      """)
  })
}

test "NA and long dashes are no answer" with scenarios {
  input = """
    village,x,y,stream
    Ash,0,0,beck
    Birch,2,0,NA
    Cedar,4,0,N/A
    Dale,6,0,beck
    Elm,8,0,n/a
    Fir,10,0,\u{2013}
    Glen,12,0,brook
    Holt,14,0,\u{2014}
    Ings,16,0, \u{2212}\u{20}
    Jura,18,0,brook
    """
  expected = """
    stream: beck / brook
      4 of 10 villages answered.
      Best line: x = 9
        beck where x < 9 (2 villages)
        brook where x > 9 (2 villages)
      No exceptions.

    """
  with_tool(() => {
    expect run_command("- --no-maps", input: input) == CommandResult { stdout: expected }
  })
}

test "a village or a thing may be called NA, and other spellings are words" with scenarios {
  input = "village,x,y,NA\nNA,0,0,na\nBirch,2,0,na\nCedar,4,0,NA\nDale,6,0,no\u{2013}o\n"
  expected = """
    NA: na / no\u{2013}o
      3 of 4 villages answered.
      Best line: x = 4
        na where x < 4 (2 villages)
        no\u{2013}o where x > 4 (1 village)
      No exceptions.

    """
  with_tool(() => {
    expect run_command("- --no-maps", input: input) == CommandResult { stdout: expected }
  })
}

test "each failure has its message and exit code" with scenarios {
  with_tool(() => {
    expect run_command("-", input: "v,x,y,w\nAsh,1,2\n")
      == CommandResult { exit_code: 1, stderr: "isogloss: line 2: expected 4 cells, but found 3\n" }
    write_file("latin1", [u8(0xe9), 0x0a])
    expect run_command("latin1")
      == CommandResult { exit_code: 1, stderr: "isogloss: the survey isn't UTF-8 text\n" }
    expect run_command("x")
      == CommandResult { exit_code: 2, stderr: "isogloss: \"x\": no such file or folder\n" }
    expect run_command("").exit_code == 2
    expect run_command("--help").stdout.contains("usage")
  })
}

test "ditto marks in two rows running are refused" with scenarios {
  input =
    "village,x,y,stream\nAsh,0,0,beck\nBirch,2,0,\"\nCedar,4,0,\"\nDale,6,0,brook\nElm,8,0,brook\n"
  with_tool(() => {
    expect run_command("- --no-maps --svg maps.svg", input: input) == CommandResult {
      exit_code: 1,
      stderr: "isogloss: line 3: a cell runs over more than one line, perhaps from a stray quote\n",
    }

    expect read_file("maps.svg") is none
  })
}

test "a heading may span lines, and a cell may be quoted" with scenarios {
  input = "village,x,y,\"small\nstream\"\n\"Ash, Upper\",0,0,\"beck\"\nBirch,2,0,brook\n"
  expected = """
    small stream: beck / brook
      2 of 2 villages answered.
      Best line: x = 1
        beck where x < 1 (1 village)
        brook where x > 1 (1 village)
      No exceptions.

    """
  with_tool(() => {
    expect run_command("- --no-maps", input: input) == CommandResult { stdout: expected }
  })
}

test "a reader that goes away ends the tool with 141" with scenarios {
  with_tool(() => {
    process = start_command("in")
    process.close_output()
    expect process.wait_for_exit(1m) == 141
  })
}

test "without a list, a slash is part of a word" with scenarios {
  input =
    "village,x,y,stream\nAsh,0,0,beck\nBirch,2,0,beck\nCedar,4,0,beck/brook\nDale,6,0,beck/brook\n"
  expected = """
    stream: beck / beck/brook
      4 of 4 villages answered.
      Best line: x = 3
        beck where x < 3 (2 villages)
        beck/brook where x > 3 (2 villages)
      No exceptions.

    """
  with_tool(() => {
    expect run_command("- --no-maps", input: input) == CommandResult { stdout: expected }
  })
}
