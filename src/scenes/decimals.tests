// What --decimal writes.
import server/scenarios { CommandResult, read_file, run_command, write_file }
import ../main { with_tool }

fn expect_in_decimals(input: Str, expected: Str) {
  with_tool(() => {
    expect run_command("- --no-maps --decimal", input: input) == CommandResult { stdout: expected }
  })
}

test "--decimal writes a line and its sides as y = mx + k" with scenarios {
  input = """
    village,x,y,stream
    Ash,0,4,beck
    Birch,6,6,beck
    Cedar,3,9,beck
    Dale,0,0,brook
    Elm,6,2,brook
    Fir,9,3,brook
    """
  expected = """
    stream: beck / brook
      6 of 6 villages answered.
      Best line: y = 0.333x + 2
        beck where y > 0.333x + 2 (3 villages)
        brook where y < 0.333x + 2 (3 villages)
      No exceptions.

    """
  expect_in_decimals(input, expected)
}

test "--decimal writes a steep line as x = my + k" with scenarios {
  input = """
    village,x,y,container
    Ash,-10,0,pail
    Birch,-14,6,pail
    Cedar,-16,1,pail
    Dale,-3,0,bucket
    Elm,-7,6,bucket
    Fir,2,5,bucket
    """
  expected = """
    container: bucket / pail
      6 of 6 villages answered.
      Best line: x = -0.667y - 6.5
        bucket where x > -0.667y - 6.5 (3 villages)
        pail where x < -0.667y - 6.5 (3 villages)
      No exceptions.

    """
  expect_in_decimals(input, expected)
}

test "--decimal leaves out a term that's 0" with scenarios {
  input = """
    village,x,y,stream,child
    Ash,0,2,beck,bairn
    Birch,5,2,beck,child
    Cedar,0,-2,brook,bairn
    Dale,5,-2,brook,child
    """
  expected = """
    stream: beck / brook
      4 of 4 villages answered.
      Best line: y = 0
        beck where y > 0 (2 villages)
        brook where y < 0 (2 villages)
      No exceptions.

    child: bairn / child
      4 of 4 villages answered.
      Best line: x = 2.5
        bairn where x < 2.5 (2 villages)
        child where x > 2.5 (2 villages)
      No exceptions.

    No two words split the villages nearly alike.

    """
  expect_in_decimals(input, expected)
}

test "--decimal leaves out a slope of 1" with scenarios {
  input = """
    village,x,y,stream,child
    Ash,0,4,beck,bairn
    Birch,4,0,brook,bairn
    Cedar,-4,0,beck,child
    Dale,0,-4,brook,child
    """
  expected = """
    stream: beck / brook
      4 of 4 villages answered.
      Best line: y = x
        beck where y > x (2 villages)
        brook where y < x (2 villages)
      No exceptions.

    child: bairn / child
      4 of 4 villages answered.
      Best line: y = -x
        bairn where y > -x (2 villages)
        child where y < -x (2 villages)
      No exceptions.

    No two words split the villages nearly alike.

    """
  expect_in_decimals(input, expected)
}

test "--decimal rounds halves away from zero" with scenarios {
  input = """
    village,x,y,stream
    Ash,0,2010,beck
    Birch,32,2008,beck
    Cedar,0,2000,brook
    Dale,32,1998,brook
    """
  expected = """
    stream: beck / brook
      4 of 4 villages answered.
      Best line: y = -0.063x + 2005
        beck where y > -0.063x + 2005 (2 villages)
        brook where y < -0.063x + 2005 (2 villages)
      No exceptions.

    """
  expect_in_decimals(input, expected)
}

test "--decimal works with a list" with scenarios {
  input = """
    village,x,y,stream
    Ash,0,0,beck
    Birch,2,8,bek
    Cedar,-4,5,beck
    Dale,3,2,beck/brook
    Elm,7,0,brook
    Fir,9,8,brook
    Glen,16,-2,brook
    Holt,17,11,brook
    Ings,12,4,beck
    Jura,20,4,gill
    Keld,1,9,
    """
  expected = """
    stream: beck + bek / brook
      10 of 11 villages answered.
      Set aside, on both sides:
        Dale  (3, 2)  says beck/brook
      Set aside, on neither side:
        gill  1 village
      Best line: x = 0.25y + 3.5
        beck + bek where x < 0.25y + 3.5 (3 villages)
        brook where x > 0.25y + 3.5 (5 villages)
      1 exception:
        Ings  (12, 4)  says beck
      No perfect straight division exists, since the hulls with these corners overlap:
        beck + bek  (-4, 5) (0, 0) (12, 4) (2, 8)
        brook       (7, 0) (16, -2) (17, 11) (9, 8)

    """
  with_tool(() => {
    write_file("list.csv", "thing,words,against\nstream,beck/bek,brook\n")
    expect run_command("- --no-maps --list list.csv --decimal", input: input)
      == CommandResult { stdout: expected }
  })
}

test "--decimal writes a line that has all that count on one side" with scenarios {
  input = """
    village,x,y,stream
    Ash,0,0,beck
    Birch,8,0,beck
    Cedar,0,8,beck
    Dale,8,8,beck
    Elm,4,4,brook
    """
  expected = """
    stream: beck / brook
      5 of 5 villages answered.
      Best line: x = -1
        It leaves every village that counts on the side of beck. No line between them does as well.
      1 exception:
        Elm  (4, 4)  says brook
      No perfect straight division exists, since the hulls with these corners overlap:
        beck   (0, 0) (8, 0) (8, 8) (0, 8)
        brook  (4, 4)

    """
  expect_in_decimals(input, expected)
}

test "--decimal does nothing to a draft" with scenarios {
  input = """
    village,x,y,stream
    Ash,0,0,beck
    Birch,3,1,brook
    """
  expected = """
    thing,words,against
    stream,beck,brook

    """
  with_tool(() => {
    expect run_command("- --draft 1 --decimal", input: input) == CommandResult { stdout: expected }
  })
}

// The line is y = x/3000 + 0.5. To three places that's y = 0.5, which has Dale on the side of beck.
const narrow_gap = """
  village,x,y,stream
  Ash,0,1,beck
  Birch,3000,2,beck
  Cedar,0,0,brook
  Dale,3000,1,brook
  """

test "--decimal never writes a line that puts a village on another side" with scenarios {
  expected = """
    stream: beck / brook
      4 of 4 villages answered.
      Best line: y = 0.0003x + 0.5
        beck where y > 0.0003x + 0.5 (2 villages)
        brook where y < 0.0003x + 0.5 (2 villages)
      No exceptions.

    """
  expect_in_decimals(narrow_gap, expected)
}

test "a village that doesn't count adds no places" with scenarios {
  // Elm is above the line that's found, and below the one that's written.
  input = "{narrow_gap}\nElm,-30000,-9,{each("", "gill", "beck/brook")}"
  with_tool(() => {
    write_file("list.csv", "thing,words,against\nstream,beck,brook\n")
    expect run_command("- --list list.csv --decimal", input: input).stdout
      .contains("Best line: y = 0.0003x + 0.5\n")
  })
}

test "--decimal keeps a steep line in place, far from (0, 0)" with scenarios {
  input = """
    village,x,y,stream
    Ash,500000,5500000,beck
    Birch,500014,5510000,beck
    Cedar,510000,5500000,brook
    Dale,510014,5510000,brook
    """
  expected = """
    stream: beck / brook
      4 of 4 villages answered.
      Best line: x = 0.0014y + 497300
        beck where x < 0.0014y + 497300 (2 villages)
        brook where x > 0.0014y + 497300 (2 villages)
      No exceptions.

    """
  expect_in_decimals(input, expected)
}

test "--decimal keeps a shallow line in place, far from (0, 0)" with scenarios {
  input = """
    village,x,y,stream
    Ash,400000,5508000,beck
    Birch,409000,5511000,beck
    Cedar,400000,5500000,brook
    Dale,409000,5503000,brook
    """
  expected = """
    stream: beck / brook
      4 of 4 villages answered.
      Best line: y = 0.333333x + 5370666.666667
        beck where y > 0.333333x + 5370666.666667 (2 villages)
        brook where y < 0.333333x + 5370666.666667 (2 villages)
      No exceptions.

    """
  expect_in_decimals(input, expected)
}

test "--decimal may leave a line half a unit out, and further where no village counts"
    with scenarios {
  input = """
    village,x,y,stream
    Ash,-1000,100,beck
    Birch,1000,101,beck
    Cedar,-1000,0,brook
    Dale,1000,1,brook
    Elm,9000,0,
    """
  expected = """
    stream: beck / brook
      4 of 5 villages answered.
      Best line: y = 0.001x + 50.5
        beck where y > 0.001x + 50.5 (2 villages)
        brook where y < 0.001x + 50.5 (2 villages)
      No exceptions.

    """
  expect_in_decimals(input, expected)
}

test "--decimal changes only the caption of a saved map" with scenarios {
  with_tool(() => {
    _ = run_command("- --svg whole.svg", input: narrow_gap)
    _ = run_command("- --svg decimal.svg --decimal", input: narrow_gap)
    whole = read_file("whole.svg") else panic("the maps were saved")
    expect whole.contains(" · x - 3000y = -1500<")
    expect read_file("decimal.svg") == whole.replace("x - 3000y = -1500", "y = 0.0003x + 0.5")
  })
}
