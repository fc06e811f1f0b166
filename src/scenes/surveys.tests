// How a survey and its cells are read.
import server/scenarios { CommandResult, read_file, run_command, write_file }
import ../main { with_tool }

test "NA and long dashes are no answer" with scenarios {
  input = """
    village,x,y,stream
    Ash,0,0,beck
    Birch,2,0,NA
    Cedar,4,0,N/A
    Dale,6,0,beck
    Elm,8,0,n/a
    Fir,10,0,\u{2013}
    Glen,12,0,brook
    Holt,14,0,\u{2014}
    Ings,16,0, \u{2212}\u{20}
    Jura,18,0,brook
    """
  expected = """
    stream: beck / brook
      4 of 10 villages answered.
      Best line: x = 9
        beck where x < 9 (2 villages)
        brook where x > 9 (2 villages)
      No exceptions.

    """
  with_tool(() => {
    expect run_command("- --no-maps", input: input) == CommandResult { stdout: expected }
  })
}

test "a village or a thing may be called NA, and other spellings are words" with scenarios {
  input = "village,x,y,NA\nNA,0,0,na\nBirch,2,0,na\nCedar,4,0,NA\nDale,6,0,no\u{2013}o\n"
  expected = """
    NA: na / no\u{2013}o
      3 of 4 villages answered.
      Best line: x = 4
        na where x < 4 (2 villages)
        no\u{2013}o where x > 4 (1 village)
      No exceptions.

    """
  with_tool(() => {
    expect run_command("- --no-maps", input: input) == CommandResult { stdout: expected }
  })
}

test "without a list, a slash is part of a word" with scenarios {
  input =
    "village,x,y,stream\nAsh,0,0,beck\nBirch,2,0,beck\nCedar,4,0,beck/brook\nDale,6,0,beck/brook\n"
  expected = """
    stream: beck / beck/brook
      4 of 4 villages answered.
      Best line: x = 3
        beck where x < 3 (2 villages)
        beck/brook where x > 3 (2 villages)
      No exceptions.

    """
  with_tool(() => {
    expect run_command("- --no-maps", input: input) == CommandResult { stdout: expected }
  })
}

test "ditto marks in two rows running are refused" with scenarios {
  input =
    "village,x,y,stream\nAsh,0,0,beck\nBirch,2,0,\"\nCedar,4,0,\"\nDale,6,0,brook\nElm,8,0,brook\n"
  with_tool(() => {
    expect run_command("- --no-maps --svg maps.svg", input: input) == CommandResult {
      exit_code: 1,
      stderr: "isogloss: line 3: a cell runs over more than one line, perhaps from a stray quote\n",
    }

    expect read_file("maps.svg") is none
  })
}

test "a heading may span lines, and a cell may be quoted" with scenarios {
  input = "village,x,y,\"small\nstream\"\n\"Ash, Upper\",0,0,\"beck\"\nBirch,2,0,brook\n"
  expected = """
    small stream: beck / brook
      2 of 2 villages answered.
      Best line: x = 1
        beck where x < 1 (1 village)
        brook where x > 1 (1 village)
      No exceptions.

    """
  with_tool(() => {
    expect run_command("- --no-maps", input: input) == CommandResult { stdout: expected }
  })
}

test "a spreadsheet's file is read, with its byte-order mark, semicolons and empty row"
    with scenarios {
  saved = "\u{feff}Name;X;Y;sky;stream;plough\r\nAsh;2;0;sky;beck, small;\r\n;;;;;\r\n"
    + "Birch;0;3;;brook;?\r\nCedar;5;3;sky;brook;-\r\n"
  expected = """
    stream: beck, small / brook
      3 of 3 villages answered.
      Best line: 2y = 3
        beck, small where 2y < 3 (1 village)
        brook where 2y > 3 (2 villages)
      No exceptions.

    sky: no boundary
      Every village that answered says sky.

    plough: no boundary
      No village answered.

    """
  with_tool(() => {
    write_file("survey.csv", saved)
    expect run_command("survey.csv --no-maps") == CommandResult { stdout: expected }
  })
}

test "a coordinate with a fraction is refused" with scenarios {
  with_tool(() => {
    expect run_command("-", input: "village,x,y,stream\nAsh,0,0,beck\nBirch,2,1.5,brook\n")
      == CommandResult {
        exit_code: 1,
        stderr: "isogloss: line 3: y has to be a whole number from -10^18 to 10^18, but it's \"1.5\"\n",
      }
  })
}
