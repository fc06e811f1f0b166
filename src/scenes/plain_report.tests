// The report on a survey with no list.
import server/scenarios { CommandResult, run_command }
import ../main { row_of_villages, with_tool }

test "the report has each line and its exceptions" with scenarios {
  expected = """
    container: bucket / pail
      6 of 6 villages answered.
      Best line: x = 3
        bucket where x > 3 (4 villages)
        pail where x < 3 (2 villages)
      1 exception:
        Dale  (6, 0)  says pail
      No perfect straight division exists, since the hulls with these corners overlap:
        bucket  (4, 0) (10, 0)
        pail    (0, 0) (6, 0)

    stream: beck / brook
      5 of 6 villages answered.
      Best line: x = 6
        beck where x < 6 (3 villages)
        brook where x > 6 (2 villages)
      No exceptions.

    sky: no boundary
      Every village that answered says sky.

    plough: no boundary
      No village answered.

    No two words split the villages nearly alike.

    """
  with_tool(() => {
    expect run_command("in --no-maps") == CommandResult { stdout: expected }
    expect run_command("- --no-maps", input: row_of_villages) == CommandResult { stdout: expected }
  })
}

test "each of three words stands against the others" with scenarios {
  input = "v,x,y,w\nA,0,0,a\nB,2,0,a\nC,4,0,b\nD,6,0,c\nE,8,0,c\n"
  with_tool(() => {
    printed = run_command("-", input: input).stdout
    expect printed.contains("w: a / other words\n  5 of 5 villages answered.\n  Best line: x = 3\n")
    expect printed.contains("w: c / other words\n  5 of 5 villages answered.\n  Best line: x = 5\n")
    expect printed.contains("""
      w: b / other words
        5 of 5 villages answered.
        Best line: x = -1
          It leaves every village that counts on the side of other words. No line between them does as well.
        1 exception:
          C  (4, 0)  says b
      """)
  })
}

test "a line is exact at the edge of the grid" with scenarios {
  input = """
    village,x,y,stream
    Ash,-1000000000000000000,-1000000000000000000,beck
    Birch,999999999999999998,999999999999999998,beck
    Cedar,999999999999999999,999999999999999999,brook
    Dale,1000000000000000000,1000000000000000000,brook
    """
  expected = """
    stream: beck / brook
      4 of 4 villages answered.
      Best line: x + y = 1999999999999999997
        beck where x + y < 1999999999999999997 (2 villages)
        brook where x + y > 1999999999999999997 (2 villages)
      No exceptions.

    """
  with_tool(() => {
    expect run_command("- --no-maps", input: input) == CommandResult { stdout: expected }
  })
}
