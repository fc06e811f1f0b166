// These tests run the real main on a simulated machine. Those of each feature are in scenes/.
import server/scenarios {
  CommandResult, read_file, read_file_bytes, run_command, start_command, write_file,
}

const row_of_villages = """
  village,x,y,container,stream,sky,plough
  Ash,0,0,pail,beck,sky,
  Birch,2,0,pail,beck,sky,
  Cedar,4,0,bucket,beck,,
  Dale,6,0,pail,,sky,
  Elm,8,0,bucket,brook,sky,
  Fir,10,0,bucket,brook,sky,
  """

// Runs a test's commands on a machine that has a survey in the file "in".
pub fn with_tool(scene: fn()) {
  scenarios.run(main, autostart: false, files: [("in", row_of_villages)], scene)
}

test "the report has each line and its exceptions" with scenarios {
  expected = """
    container: bucket / pail
      6 of 6 villages answered.
      Best line: x = 3
        bucket where x > 3 (4 villages)
        pail where x < 3 (2 villages)
      1 exception:
        Dale  (6, 0)  says pail
      No perfect straight division exists, since the hulls with these corners overlap:
        bucket  (4, 0) (10, 0)
        pail    (0, 0) (6, 0)

    stream: beck / brook
      5 of 6 villages answered.
      Best line: x = 6
        beck where x < 6 (3 villages)
        brook where x > 6 (2 villages)
      No exceptions.

    sky: no boundary
      Every village that answered says sky.

    plough: no boundary
      No village answered.

    No two words split the villages nearly alike.

    """
  with_tool(() => {
    expect run_command("in --no-maps") == CommandResult { stdout: expected }
    expect run_command("- --no-maps", input: row_of_villages) == CommandResult { stdout: expected }
  })
}

test "words that split the villages alike are grouped" with scenarios {
  input = """
    v,x,y,one,two,three,four
    A,0,0,a,z,p,s
    B,0,1,a,z,q,s
    C,1,0,a,z,p,t
    D,2,1,b,y,q,t
    E,2,0,b,,p,t
    """
  with_tool(() => {
    expect run_command("- --no-maps", input: input).stdout.ends_with("""
      Group 1: at least 100% alike, compared in at least 4 villages
        one: a / b
        two: y / z

      In no group:
        three: p / q
        four: s / t

      """)
    expect run_command("- --alike 50", input: input).stdout.contains("""
      Group 1: at least 50% alike, compared in at least 4 villages
        one: a / b
        two: y / z
        four: s / t
      """)
    expect run_command("in --alike 0").exit_code == 2
    expect run_command("in --alike 101").exit_code == 2
  })
}

// Ten villages in a row, in which container and stream are 80% alike. `cowshed` has the answers for
// a third thing, with a comma between each village's and the next's.
fn with_cowshed(cowshed: Str) -> Text {
  var survey = "village,x,y,container,stream,cowshed\n"
  for i, answer in cowshed.split(',').list() {
    container = if i < 5 { "pail" } else { "bucket" }
    stream = if i < 6 { "beck" } else { "brook" }
    survey.add("V{i},{2 * i},0,{container},{stream},{answer}\n")
  }

  survey
}

test "a word with two answers doesn't break up a well-attested group" with scenarios {
  expected = """
    container: bucket / pail
      10 of 10 villages answered.
      Best line: x = 9
        bucket where x > 9 (5 villages)
        pail where x < 9 (5 villages)
      No exceptions.

    stream: beck / brook
      10 of 10 villages answered.
      Best line: x = 11
        beck where x < 11 (6 villages)
        brook where x > 11 (4 villages)
      No exceptions.

    cowshed: byre / shippon
      2 of 10 villages answered.
      Best line: x = 9
        byre where x < 9 (1 village)
        shippon where x > 9 (1 village)
      No exceptions.

    Group 1: at least 80% alike, compared in at least 10 villages
      container: bucket / pail
      stream: beck / brook

    In no group:
      cowshed: byre / shippon

    """
  with_tool(() => {
    expect run_command("- --no-maps", input: with_cowshed(",,,,byre,shippon,,,,"))
      == CommandResult { stdout: expected }
  })
}

test "a word with fewer answers still wins if its pair is stronger" with scenarios {
  input = with_cowshed(",,byre,byre,byre,shippon,shippon,shippon,,")
  with_tool(() => {
    expect run_command("- --no-maps", input: input).stdout.ends_with("""
      Group 1: at least 100% alike, compared in at least 6 villages
        container: bucket / pail
        cowshed: byre / shippon

      In no group:
        stream: beck / brook

      """)
  })
}

test "two villages are enough for a group" with scenarios {
  input = with_cowshed(",,,,byre,shippon,,,,").replace("beck", "").replace("brook", "")
  with_tool(() => {
    expect run_command("- --no-maps", input: input).stdout.ends_with("""
      Group 1: at least 100% alike, compared in at least 2 villages
        container: bucket / pail
        cowshed: byre / shippon

      """)
  })
}

test "equal strengths are settled by name, and printed in the order of the columns" with scenarios {
  input = """
    village,x,y,stream,container,child
    Ash,0,0,beck,pail,bairn
    Birch,2,0,beck,pail,bairn
    Cedar,4,0,beck,pail,bairn
    Dale,6,0,beck,pail,bairn
    Elm,8,0,beck,pail,child
    Fir,10,0,beck,bucket,child
    Glen,12,0,brook,bucket,child
    Holt,14,0,brook,bucket,child
    Ings,16,0,brook,bucket,child
    Jura,18,0,brook,bucket,child
    """
  with_tool(() => {
    printed = run_command("- --no-maps", input: input).stdout
    expect printed.starts_with("stream: beck / brook\n")
    expect printed.ends_with("""
      Group 1: at least 80% alike, compared in at least 10 villages
        container: bucket / pail
        child: bairn / child

      In no group:
        stream: beck / brook

      """)
  })
}

test "each of three words stands against the others" with scenarios {
  input = "v,x,y,w\nA,0,0,a\nB,2,0,a\nC,4,0,b\nD,6,0,c\nE,8,0,c\n"
  with_tool(() => {
    printed = run_command("-", input: input).stdout
    expect printed.contains("w: a / other words\n  5 of 5 villages answered.\n  Best line: x = 3\n")
    expect printed.contains("w: c / other words\n  5 of 5 villages answered.\n  Best line: x = 5\n")
    expect printed.contains("""
      w: b / other words
        5 of 5 villages answered.
        Best line: x = -1
          It leaves every village that counts on the side of other words. No line between them does as well.
        1 exception:
          C  (4, 0)  says b
      """)
  })
}

test "NA and long dashes are no answer" with scenarios {
  input = """
    village,x,y,stream
    Ash,0,0,beck
    Birch,2,0,NA
    Cedar,4,0,N/A
    Dale,6,0,beck
    Elm,8,0,n/a
    Fir,10,0,\u{2013}
    Glen,12,0,brook
    Holt,14,0,\u{2014}
    Ings,16,0, \u{2212}\u{20}
    Jura,18,0,brook
    """
  expected = """
    stream: beck / brook
      4 of 10 villages answered.
      Best line: x = 9
        beck where x < 9 (2 villages)
        brook where x > 9 (2 villages)
      No exceptions.

    """
  with_tool(() => {
    expect run_command("- --no-maps", input: input) == CommandResult { stdout: expected }
  })
}

test "a village or a thing may be called NA, and other spellings are words" with scenarios {
  input = "village,x,y,NA\nNA,0,0,na\nBirch,2,0,na\nCedar,4,0,NA\nDale,6,0,no\u{2013}o\n"
  expected = """
    NA: na / no\u{2013}o
      3 of 4 villages answered.
      Best line: x = 4
        na where x < 4 (2 villages)
        no\u{2013}o where x > 4 (1 village)
      No exceptions.

    """
  with_tool(() => {
    expect run_command("- --no-maps", input: input) == CommandResult { stdout: expected }
  })
}

test "the maps are saved beside the same report" with scenarios {
  with_tool(() => {
    expect run_command("in --svg maps.svg") == run_command("in")
    expect (read_file("maps.svg") else "").contains(">container: bucket / pail</text>")
    expect run_command("in --svg nowhere/maps.svg").exit_code == 3
  })
}

test "on a tall, narrow map, a name runs east, where there's room for it" with scenarios {
  input = """
    village,x,y,stream,child,container
    Ash,0,0,beck,bairn,pail
    Birch,100,0,beck,bairn,pail
    Cedar,50,300,beck,bairn,pail
    Newton-le-Willows,60,100,brook,child,bucket
    Dale,0,600,brook,child,bucket
    Elm,100,600,brook,child,bucket
    Fir,100,290,beck,bairn,pail
    """
  expected = """
    stream: beck / brook
      7 of 7 villages answered.
      Best line: y = 450
        beck where y < 450 (5 villages)
        brook where y > 450 (2 villages)
      1 exception:
        Newton-le-Willows  (60, 100)  says brook
      No perfect straight division exists, since the hulls with these corners overlap:
        beck   (0, 0) (100, 0) (100, 290) (50, 300)
        brook  (0, 600) (60, 100) (100, 600)

    child: bairn / child
      7 of 7 villages answered.
      Best line: y = 450
        bairn where y < 450 (5 villages)
        child where y > 450 (2 villages)
      1 exception:
        Newton-le-Willows  (60, 100)  says child
      No perfect straight division exists, since the hulls with these corners overlap:
        bairn  (0, 0) (100, 0) (100, 290) (50, 300)
        child  (0, 600) (60, 100) (100, 600)

    container: bucket / pail
      7 of 7 villages answered.
      Best line: y = 450
        bucket where y > 450 (2 villages)
        pail where y < 450 (5 villages)
      1 exception:
        Newton-le-Willows  (60, 100)  says bucket
      No perfect straight division exists, since the hulls with these corners overlap:
        bucket  (0, 600) (60, 100) (100, 600)
        pail    (0, 0) (100, 0) (100, 290) (50, 300)

    Group 1: at least 100% alike, compared in at least 7 villages
      stream: beck / brook
      child: bairn / child
      container: bucket / pail

    """
  with_tool(() => {
    expect run_command("- --no-maps --svg maps.svg", input: input)
      == CommandResult { stdout: expected }
    maps = read_file("maps.svg") else panic("the maps were saved")
    tags = maps.lines().filter(row => row.ends_with(">Newton-le-Willows</text>"))
    expect tags.size == 3
    expect tags.all(tag => tag.contains(`text-anchor="start"`))
  })
}

test "the maps never replace the survey" with scenarios {
  with_tool(() => {
    expect run_command("in --svg ./in")
      == CommandResult { exit_code: 2, stderr: refusal.replace("kept", "./in") }
    expect read_file("in") == row_of_villages
  })
}

test "the maps don't replace a survey that's piped in" with scenarios {
  with_tool(() => {
    _ = run_command("- --svg in", input: row_of_villages)
    expect read_file("in") == row_of_villages
  })
}

test "no run replaces a survey, wherever its input comes from" with scenarios {
  kept = "\u{feff}" + row_of_villages.replace(",", each(",", ";"))
  source = each("kept", "in", "-")
  with_tool(() => {
    write_file("kept", kept)
    expect run_command("{source} --svg kept", input: row_of_villages).exit_code == 2
    expect read_file("kept") == kept
  })
}

test "no run replaces a list, whether or not it's the one in use" with scenarios {
  list = "Thing,Words,Against\nstream,beck,brook\n"
  kept = "\u{feff}" + list.replace(",", each(",", ";"))
  option = each("--list ./kept", "--list other", "--no-maps")
  with_tool(() => {
    write_file("kept", kept)
    write_file("other", list)
    expect run_command("in {option} --svg kept") == CommandResult { exit_code: 2, stderr: refusal }
    expect read_file("kept") == kept
  })
}

const two_villages = "village,x,y,stream\nAsh,0,0,beck\nElm,4,0,brook\n"

const refusal =
  "isogloss: --svg won't replace \"kept\", since it isn't empty and doesn't begin with \"<svg \"\n"

test "the maps don't replace a file that the program can't read as a survey or a list"
    with scenarios {
  text = each(two_villages, "thing,words,against\nstream,beck,brook\n", "Ask again at Elm.\n")
  kept = each(
    concat([text.replace("\n", each("\r", "\r\r\n"))]),
    concat([[u8(0xff), 0xfe], text.bytes.flat_map(byte => [byte, 0])]),  // This is UTF-16.
  )
  with_tool(() => {
    write_file("kept", kept)
    expect run_command("- --no-maps --svg kept", input: two_villages)
      == CommandResult { exit_code: 2, stderr: refusal }
    expect read_file_bytes("kept") == kept
  })
}

test "a file is replaced just if it's empty or begins as a sheet does" (rest: List<u8>)
    with scenarios {
  set_time_limit(120s)
  start = each("", "<sv", "<svg", "<svg ", "<svg\n", "<SVG ", " <svg ", "\u{feff}<svg ", "<?xml ")
  before = concat([start, rest])
  with_tool(() => {
    write_file("kept", before)
    ran = run_command("- --no-maps --svg kept", input: two_villages)
    if before.is_empty() or before.starts_with("<svg ") {
      expect ran == run_command("- --no-maps --svg new.svg", input: two_villages)
      expect ran.exit_code == 0 and read_file("kept") == read_file("new.svg")
    } else {
      expect ran == CommandResult { exit_code: 2, stderr: refusal }
      expect read_file_bytes("kept") == before
    }
  })
}

// That's what `... | tee kept | isogloss - --svg kept` does.
test "the maps don't replace a file that's filled while the survey is read" with scenarios {
  with_tool(() => {
    if each(true, false) { write_file("kept", "") }
    process = start_command("- --svg kept")
    expect process.wait_for_exit(1s) is none
    write_file("kept", two_villages)
    process.type_text(two_villages)
    process.close_input()
    expect process.wait_for_exit(1m) == 2
    expect process.stdout() == "" and process.stderr() == refusal
    expect read_file("kept") == two_villages
  })
}

test "the maps replace an empty file, or earlier maps" with scenarios {
  with_tool(() => {
    _ = run_command("in --svg first.svg")
    maps = read_file("first.svg") else panic("the maps were saved")
    write_file("out", each("", maps, "<svg width=\"1\" height=\"1\"/>\n"))
    expect run_command("in --svg out").exit_code == 0
    expect read_file("out") == maps
  })
}

test "a file that can't be replaced is reported before a mistake in the survey" with scenarios {
  kept = each(concat(["a,b,c,d\n"]), [0xff, '"'])
  with_tool(() => {
    write_file("kept", kept)
    expect run_command("- --svg kept", input: "v,x,y,w\nAsh,1,2\n")
      == CommandResult { exit_code: 2, stderr: refusal }
    expect read_file_bytes("kept") == kept
  })
}

test "a file that can't be read isn't replaced" with scenarios {
  with_tool(() => {
    write_file("kept", two_villages)
    scenarios.main_host().edit_disk(disk => { disk.denied = ["kept"] })
    expect run_command("in --svg kept")
      == CommandResult { exit_code: 3, stderr: "isogloss: \"kept\": access is denied\n" }
  })
}

test "each failure has its message and exit code" with scenarios {
  with_tool(() => {
    expect run_command("-", input: "v,x,y,w\nAsh,1,2\n")
      == CommandResult { exit_code: 1, stderr: "isogloss: line 2: expected 4 cells, but found 3\n" }
    write_file("latin1", [u8(0xe9), 0x0a])
    expect run_command("latin1")
      == CommandResult { exit_code: 1, stderr: "isogloss: the survey isn't UTF-8 text\n" }
    expect run_command("x")
      == CommandResult { exit_code: 2, stderr: "isogloss: \"x\": no such file or folder\n" }
    expect run_command("").exit_code == 2
    expect run_command("--help").stdout.contains("usage")
  })
}

test "ditto marks in two rows running are refused" with scenarios {
  input =
    "village,x,y,stream\nAsh,0,0,beck\nBirch,2,0,\"\nCedar,4,0,\"\nDale,6,0,brook\nElm,8,0,brook\n"
  with_tool(() => {
    expect run_command("- --no-maps --svg maps.svg", input: input) == CommandResult {
      exit_code: 1,
      stderr: "isogloss: line 3: a cell runs over more than one line, perhaps from a stray quote\n",
    }

    expect read_file("maps.svg") is none
  })
}

test "a heading may span lines, and a cell may be quoted" with scenarios {
  input = "village,x,y,\"small\nstream\"\n\"Ash, Upper\",0,0,\"beck\"\nBirch,2,0,brook\n"
  expected = """
    small stream: beck / brook
      2 of 2 villages answered.
      Best line: x = 1
        beck where x < 1 (1 village)
        brook where x > 1 (1 village)
      No exceptions.

    """
  with_tool(() => {
    expect run_command("- --no-maps", input: input) == CommandResult { stdout: expected }
  })
}

test "a reader that goes away ends the tool with 141" with scenarios {
  with_tool(() => {
    process = start_command("in")
    process.close_output()
    expect process.wait_for_exit(1m) == 141
  })
}

test "without a list, a slash is part of a word" with scenarios {
  input =
    "village,x,y,stream\nAsh,0,0,beck\nBirch,2,0,beck\nCedar,4,0,beck/brook\nDale,6,0,beck/brook\n"
  expected = """
    stream: beck / beck/brook
      4 of 4 villages answered.
      Best line: x = 3
        beck where x < 3 (2 villages)
        beck/brook where x > 3 (2 villages)
      No exceptions.

    """
  with_tool(() => {
    expect run_command("- --no-maps", input: input) == CommandResult { stdout: expected }
  })
}
