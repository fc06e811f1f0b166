// What --list reports, sets aside and refuses.
import server/scenarios { CommandResult, read_file, run_command, write_file }
import ../main { with_tool }

const with_strays = """
  village,x,y,stream,child
  Ash,0,0,beck,bairn
  Birch,2,0,bek,bairn
  Cedar,4,0,gill,bairn
  Dale,6,0,beck,bairn
  Elm,8,0,sike,bairn
  Fir,10,0,brook,bairn
  Glen,12,0,brook,child
  Holt,14,0,bek,child
  Ings,16,0,sike,child
  Jura,18,0,brook,child
  Keld,20,0,brook,child
  Lund,22,0,,child
  """

const three_bands = """
  village,x,y,child,stream,container
  Ash,0,0,bairn,burn,pail
  Birch,2,0,bairn,burn,pail
  Cedar,4,0,bairn,burn,pail
  Dale,6,0,bairn,beck,pail
  Elm,8,0,bairn,beck,bucket
  Fir,10,0,bairn,beck,bucket
  Glen,12,0,child,brook,bucket
  Holt,14,0,child,brook,bucket
  Ings,16,0,child,brook,bucket
  """

fn expect_listed(input: Str, list: Str, expected: CommandResult) {
  with_tool(() => {
    write_file("list.csv", list)
    expect run_command("- --no-maps --list list.csv", input: input) == expected
  })
}

test "only a list's boundaries are reported and grouped, in its order" with scenarios {
  input = """
    village,x,y,stream,child
    Ash,0,0,beck,bairn
    Birch,2,0,beck,bairn
    Cedar,4,0,beck,bairn
    Dale,6,0,beck,bairn
    Elm,8,0,burn,bairn
    Fir,10,0,bek,child
    Glen,12,0,brook,child
    Holt,14,0,brook,child
    Ings,16,0,brook,child
    Jura,18,0,brook,child
    """
  list = "Thing;Words;Against\nstream;beck;burn / bek/brook\n;;\nstream;beck/bek/beck/burn;brook\n child ;bairn;child\n"
  expected = """
    stream: beck / burn + bek + brook
      10 of 10 villages answered.
      Best line: x = 7
        beck where x < 7 (4 villages)
        burn + bek + brook where x > 7 (6 villages)
      No exceptions.

    stream: beck + bek + burn / brook
      10 of 10 villages answered.
      Best line: x = 11
        beck + bek + burn where x < 11 (6 villages)
        brook where x > 11 (4 villages)
      No exceptions.

    child: bairn / child
      10 of 10 villages answered.
      Best line: x = 9
        bairn where x < 9 (5 villages)
        child where x > 9 (5 villages)
      No exceptions.

    Group 1: at least 80% alike, compared in at least 10 villages
      stream: beck / burn + bek + brook
      child: bairn / child

    In no group:
      stream: beck + bek + burn / brook

    """
  expect_listed(input, list, CommandResult { stdout: expected })
}

test "a word in a middle band can stand against each neighbor" with scenarios {
  list = "thing,words,against\nstream,burn,beck\nstream,beck,brook\nchild,child,bairn\n"
  expected = """
    stream: burn / beck
      9 of 9 villages answered.
      Set aside, on neither side:
        brook  3 villages
      Best line: x = 5
        burn where x < 5 (3 villages)
        beck where x > 5 (3 villages)
      No exceptions.

    stream: beck / brook
      9 of 9 villages answered.
      Set aside, on neither side:
        burn  3 villages
      Best line: x = 11
        beck where x < 11 (3 villages)
        brook where x > 11 (3 villages)
      No exceptions.

    child: child / bairn
      9 of 9 villages answered.
      Best line: x = 11
        child where x > 11 (3 villages)
        bairn where x < 11 (6 villages)
      No exceptions.

    Group 1: at least 100% alike, compared in at least 6 villages
      stream: beck / brook
      child: child / bairn

    In no group:
      stream: burn / beck

    """
  expect_listed(three_bands, list, CommandResult { stdout: expected })
}

test "words on neither side are set aside and counted" with scenarios {
  list = "thing,words,against\nstream,beck/bek,brook\n"
  expected = """
    stream: beck + bek / brook
      11 of 12 villages answered.
      Set aside, on neither side:
        sike  2 villages
        gill  1 village
      Best line: x = 8
        beck + bek where x < 8 (3 villages)
        brook where x > 8 (5 villages)
      1 exception:
        Holt  (14, 0)  says bek
      No perfect straight division exists, since the hulls with these corners overlap:
        beck + bek  (0, 0) (14, 0)
        brook       (10, 0) (20, 0)

    """
  expect_listed(with_strays, list, CommandResult { stdout: expected })
}

test "a village with a word on each side is set aside" with scenarios {
  input = """
    village,x,y,stream
    Ash,0,0,beck
    Birch,2,0,beck/burn
    Cedar,4,0,beck/?
    Dale,6,0,brook / beck
    Elm,8,0,/brook/
    Fir,10,0,N/A
    Glen,12,0,brook/brook
    Holt,14,0,?/-
    """
  list = "thing,words,against\nstream,beck,brook\nstream,beck,\n"
  expected = """
    stream: beck / brook
      6 of 8 villages answered.
      Set aside, on both sides:
        Dale  (6, 0)  says brook / beck
      Best line: x = 6
        beck where x < 6 (3 villages)
        brook where x > 6 (2 villages)
      No exceptions.

    stream: beck / other words
      6 of 8 villages answered.
      Set aside, on both sides:
        Birch  (2, 0)  says beck/burn
        Dale   (6, 0)  says brook / beck
      Best line: x = 6
        beck where x < 6 (2 villages)
        other words where x > 6 (2 villages)
      No exceptions.

    Group 1: at least 100% alike, compared in at least 4 villages
      stream: beck / brook
      stream: beck / other words

    """
  expect_listed(input, list, CommandResult { stdout: expected })
}

test "tables show whole cells, and equally common ones go by code points" with scenarios {
  input = """
    village,x,y,stream
    Ash,0,0,beck
    Birch,1,0,sike/gill
    Cedar,2,0,beck
    Dale,3,0,gill/sike
    Elm,4,0,brook
    Fir,5,0,Sike
    Glen,6,0,brook
    Holt,7,0,brook/beck
    Ings,8,0,gill  /  beck/?
    """
  expected = """
    stream: beck / brook
      9 of 9 villages answered.
      Set aside, on both sides:
        Holt  (7, 0)  says brook/beck
      Set aside, on neither side:
        Sike       1 village
        gill/sike  1 village
        sike/gill  1 village
      Best line: x = 3
        beck where x < 3 (2 villages)
        brook where x > 3 (3 villages)
      1 exception:
        Ings  (8, 0)  says gill / beck/?
      No perfect straight division exists, since the hulls with these corners overlap:
        beck   (0, 0) (8, 0)
        brook  (4, 0) (6, 0)

    """
  expect_listed(input, "thing,words,against\nstream,beck,brook\n", CommandResult {
    stdout: expected,
  })
}

test "a line with all that count on one side may have set-aside villages on the other"
    with scenarios {
  input = """
    village,x,y,stream
    Ash,0,0,gill
    Birch,2,0,gill
    Cedar,10,0,beck
    Dale,11,0,beck
    Elm,12,0,brook
    Fir,13,0,beck
    Glen,14,0,beck
    """
  expected = """
    stream: beck / brook
      7 of 7 villages answered.
      Set aside, on neither side:
        gill  2 villages
      Best line: x = 9
        It leaves every village that counts on the side of beck. No line between them does as well.
      1 exception:
        Elm  (12, 0)  says brook
      No perfect straight division exists, since the hulls with these corners overlap:
        beck   (10, 0) (14, 0)
        brook  (12, 0)

    """
  with_tool(() => {
    write_file("list.csv", "thing,words,against\nstream,beck,brook\n")
    write_file("maps.svg", "")
    expect run_command("- --no-maps --list list.csv --svg maps.svg", input: input)
      == CommandResult { stdout: expected }
    maps = read_file("maps.svg") else panic("the maps were saved")
    expect maps.contains(">1 exception · all that count are on one side</text>")
    expect not maps.contains("<line ")
  })
}

test "a mistake in a list is reported with its line" with scenarios {
  expect_listed(
    three_bands,
    "thing,words,against\nstream,burn,beck\nstream,beck,brok\n",
    CommandResult {
      exit_code: 1,
      stderr: "isogloss: list line 3: no village says \"brok\" for \"stream\"\n",
    },
  )
}

test "a list can't ask for a boundary twice" with scenarios {
  list = "thing,words,against\nstream,beck/bek,brook\nchild,bairn,child\nstream,brook,bek/beck\n"
  expect_listed(with_strays, list, CommandResult {
    exit_code: 1,
    stderr: "isogloss: list line 4: this is the same boundary as on line 2\n",
  })
}

test "a bad list leaves no maps, and comes after a bad survey" with scenarios {
  with_tool(() => {
    write_file("latin1", concat(["thing,words,against\nstream,b", [u8(0xe9)], "ck,\n"]))
    expect run_command("in --list latin1 --svg maps.svg")
      == CommandResult { exit_code: 1, stderr: "isogloss: list line 2: this isn't UTF-8 text\n" }
    expect run_command("in --list x --svg maps.svg")
      == CommandResult { exit_code: 2, stderr: "isogloss: \"x\": no such file or folder\n" }
    expect read_file("maps.svg") is none

    expect run_command("- --list {each("latin1", "x")}", input: "v,x,y,w\nAsh,1,2\n")
      == CommandResult { exit_code: 1, stderr: "isogloss: line 2: expected 4 cells, but found 3\n" }
  })
}
