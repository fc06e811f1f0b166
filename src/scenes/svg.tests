// What --svg saves, and which files it replaces.
import server/scenarios {
  CommandResult, read_file, read_file_bytes, run_command, start_command, write_file,
}
import ../main { row_of_villages, with_tool }

// What's saved

test "the maps are saved beside the same report" with scenarios {
  with_tool(() => {
    expect run_command("in --svg maps.svg") == run_command("in")
    expect (read_file("maps.svg") else "").contains(">container: bucket / pail</text>")
    expect run_command("in --svg nowhere/maps.svg").exit_code == 3
  })
}

test "on a tall, narrow map, a name runs east, where there's room for it" with scenarios {
  input = """
    village,x,y,stream,child,container
    Ash,0,0,beck,bairn,pail
    Birch,100,0,beck,bairn,pail
    Cedar,50,300,beck,bairn,pail
    Newton-le-Willows,60,100,brook,child,bucket
    Dale,0,600,brook,child,bucket
    Elm,100,600,brook,child,bucket
    Fir,100,290,beck,bairn,pail
    """
  expected = """
    stream: beck / brook
      7 of 7 villages answered.
      Best line: y = 450
        beck where y < 450 (5 villages)
        brook where y > 450 (2 villages)
      1 exception:
        Newton-le-Willows  (60, 100)  says brook
      No perfect straight division exists, since the hulls with these corners overlap:
        beck   (0, 0) (100, 0) (100, 290) (50, 300)
        brook  (0, 600) (60, 100) (100, 600)

    child: bairn / child
      7 of 7 villages answered.
      Best line: y = 450
        bairn where y < 450 (5 villages)
        child where y > 450 (2 villages)
      1 exception:
        Newton-le-Willows  (60, 100)  says child
      No perfect straight division exists, since the hulls with these corners overlap:
        bairn  (0, 0) (100, 0) (100, 290) (50, 300)
        child  (0, 600) (60, 100) (100, 600)

    container: bucket / pail
      7 of 7 villages answered.
      Best line: y = 450
        bucket where y > 450 (2 villages)
        pail where y < 450 (5 villages)
      1 exception:
        Newton-le-Willows  (60, 100)  says bucket
      No perfect straight division exists, since the hulls with these corners overlap:
        bucket  (0, 600) (60, 100) (100, 600)
        pail    (0, 0) (100, 0) (100, 290) (50, 300)

    Group 1: at least 100% alike, compared in at least 7 villages
      stream: beck / brook
      child: bairn / child
      container: bucket / pail

    """
  with_tool(() => {
    expect run_command("- --no-maps --svg maps.svg", input: input)
      == CommandResult { stdout: expected }
    maps = read_file("maps.svg") else panic("the maps were saved")
    tags = maps.lines().filter(row => row.ends_with(">Newton-le-Willows</text>"))
    expect tags.size == 3
    expect tags.all(tag => tag.contains(`text-anchor="start"`))
  })
}

// Which files are replaced

const two_villages = "village,x,y,stream\nAsh,0,0,beck\nElm,4,0,brook\n"

fn refusal(file: Str) -> Text {
  "isogloss: --svg won't replace \"{file}\", since it isn't empty and doesn't begin with \"<svg \"\n"
}

// Adds `--svg file` to the arguments. The run has to be refused, and to leave that file as it was.
fn expect_kept(file: Str, arguments: Str, input: Str = "") {
  before = read_file_bytes(file) else panic("the test wrote the file")
  expect run_command("{arguments} --svg {file}", input: input)
    == CommandResult { exit_code: 2, stderr: refusal(file) }
  expect read_file_bytes(file) == before
}

test "a file is replaced just if it's empty or begins as a sheet does" (rest: List<u8>)
    with scenarios {
  set_time_limit(120s)
  start = each("", "<sv", "<svg", "<svg ", "<svg\n", "<SVG ", " <svg ", "\u{feff}<svg ", "<?xml ")
  before = concat([start, rest])
  with_tool(() => {
    write_file("kept", before)
    if before.is_empty() or before.starts_with("<svg ") {
      ran = run_command("- --no-maps --svg kept", input: two_villages)
      expect ran == run_command("- --no-maps --svg new.svg", input: two_villages)
      expect ran.exit_code == 0 and read_file("kept") == read_file("new.svg")
    } else {
      expect_kept("kept", "- --no-maps", input: two_villages)
    }
  })
}

test "the maps replace an empty file, or earlier maps" with scenarios {
  with_tool(() => {
    _ = run_command("in --svg first.svg")
    maps = read_file("first.svg") else panic("the maps were saved")
    write_file("out", each("", maps, "<svg width=\"1\" height=\"1\"/>\n"))
    expect run_command("in --svg out").exit_code == 0
    expect read_file("out") == maps
  })
}

test "a file is kept whether or not it's one of the run's inputs" with scenarios {
  list = "Thing,Words,Against\nstream,beck,brook\n"
  separator = each(",", ";")
  with_tool(() => {
    expect_kept("./in", "in")
    expect_kept("in", "-", input: row_of_villages)

    write_file("kept", "\u{feff}" + row_of_villages.replace(",", separator))
    for source in ["kept", "in", "-"] { expect_kept("kept", source, input: row_of_villages) }

    write_file("kept", "\u{feff}" + list.replace(",", separator))
    write_file("other", list)
    for option in ["--list ./kept", "--list other", "--no-maps"] {
      expect_kept("kept", "in {option}")
    }
  })
}

test "a file is kept whatever its line endings or its encoding" with scenarios {
  text = each(two_villages, "thing,words,against\nstream,beck,brook\n", "Ask again at Elm.\n")
  kept = each(
    concat([text.replace("\n", each("\r", "\r\r\n"))]),
    concat([[u8(0xff), 0xfe], text.bytes.flat_map(byte => [byte, 0])]),  // This is UTF-16.
  )
  with_tool(() => {
    write_file("kept", kept)
    expect_kept("kept", "- --no-maps", input: two_villages)
  })
}

// That's what `... | tee kept | isogloss - --svg kept` does.
test "a file is kept if it's filled while the survey is read" with scenarios {
  with_tool(() => {
    if each(true, false) { write_file("kept", "") }
    process = start_command("- --svg kept")
    expect process.wait_for_exit(1s) is none
    write_file("kept", two_villages)
    process.type_text(two_villages)
    process.close_input()
    expect process.wait_for_exit(1m) == 2
    expect process.stdout() == "" and process.stderr() == refusal("kept")
    expect read_file("kept") == two_villages
  })
}

test "a file that can't be replaced is reported before a mistake in the survey" with scenarios {
  kept = each(concat(["a,b,c,d\n"]), [0xff, '"'])
  with_tool(() => {
    write_file("kept", kept)
    expect_kept("kept", "-", input: "v,x,y,w\nAsh,1,2\n")
  })
}

test "a file that can't be read isn't replaced" with scenarios {
  with_tool(() => {
    write_file("kept", two_villages)
    scenarios.main_host().edit_disk(disk => { disk.denied = ["kept"] })
    expect run_command("in --svg kept")
      == CommandResult { exit_code: 3, stderr: "isogloss: \"kept\": access is denied\n" }
  })
}
