// The maps in the report.
import server/scenarios { CommandResult, run_command, write_file }
import ../main { with_tool }

test "two words at one position share a mark" with scenarios {
  input = """
    village,x,y,stream
    Ash,0,0,beck
    Birch,4,0,beck
    Cedar,4,0,brook
    Dale,4,0,brook
    Elm,8,0,brook
    """
  expected = """
    stream: beck / brook
      5 of 5 villages answered.
      Best line: x = 2
        beck where x < 2 (1 village)
        brook where x > 2 (4 villages)
      1 exception:
        Birch  (4, 0)  says beck
      No perfect straight division exists, since the hulls with these corners overlap:
        beck   (0, 0) (4, 0)
        brook  (4, 0) (8, 0)
      +------------------------------------------------------------------------+
      |                   |                                                    |
      |                   |                                                    |
      |                   |                                                    |
      |                   |                                                    |
      |   a...............|...............*................................b   |
      |                   |                                                    |
      |                   |                                                    |
      |                   |                                                    |
      |                   |                                                    |
      +------------------------------------------------------------------------+
      a=beck  b=brook  *=both  ...=hulls

    """
  with_tool(() => {
    expect run_command("-", input: input) == CommandResult { stdout: expected }
  })
}

test "a map shows hulls, their overlap, and villages that don't count" with scenarios {
  input = """
    village,x,y,stream
    Ash,0,0,beck
    Birch,0,8,bek
    Cedar,4,4,beck
    Dale,12,0,brook
    Elm,12,8,brook
    Fir,24,0,brook
    Glen,24,8,brook
    Holt,18,4,beck
    Ings,6,8,gill
    Jura,8,0,
    """
  expected = """
    stream: beck + bek / brook
      9 of 10 villages answered.
      Set aside, on neither side:
        gill  1 village
      Best line: x = 8
        beck + bek where x < 8 (3 villages)
        brook where x > 8 (5 villages)
      1 exception:
        Holt  (18, 4)  says beck
      No perfect straight division exists, since the hulls with these corners overlap:
        beck + bek  (0, 0) (18, 4) (0, 8)
        brook       (12, 0) (24, 0) (24, 8) (12, 8)
      +------------------------------------------------------------------------+
      |                         |                                              |
      |                         |                                              |
      |   a....           o     |         b................................b   |
      |   .    .........        |         .                                .   |
      |   .             ........|         .                                .   |
      |   .                     |..........                                .   |
      |   .                     |         :::::::::                        .   |
      |   .          a          |         :::::::::::::::::A               .   |
      |   .                     |         :::::::::::::::::                .   |
      |   .                     |        .::::::::                         .   |
      |   .                     |........ .                                .   |
      |   .            .........|         .                                .   |
      |   .   .........         |         .                                .   |
      |   a...                  ?         b................................b   |
      |                         |                                              |
      +------------------------------------------------------------------------+
      a=beck + bek  b=brook  A,B=exception  o=set aside  ?=no answer  ...=hulls  :::=overlap

    """
  with_tool(() => {
    write_file("list.csv", "thing,words,against\nstream,beck/bek,brook\n")
    expect run_command("- --list list.csv", input: input) == CommandResult { stdout: expected }
  })
}

test "a group's map has each member's line" with scenarios {
  input = """
    village,x,y,stream,child
    Ash,0,0,beck,bairn
    Birch,4,4,beck,bairn
    Cedar,12,0,brook,child
    Dale,16,4,brook,child
    Elm,8,0,,bairn
    """
  expected = """
    stream: beck / brook
      4 of 5 villages answered.
      Best line: 2x - y = 14
        beck where 2x - y < 14 (2 villages)
        brook where 2x - y > 14 (2 villages)
      No exceptions.
      +------------------------------------------------------------------------+
      |                                         /                              |
      |                                        /                               |
      |                   a                   /                            b   |
      |                                      /                                 |
      |                                     /                                  |
      |                                    /                                   |
      |                                   /                                    |
      |                                  /                                     |
      |                                 /                                      |
      |                                /                                       |
      |   a                           /   ?                b                   |
      |                              /                                         |
      +------------------------------------------------------------------------+
      a=beck  b=brook  ?=no answer

    child: bairn / child
      5 of 5 villages answered.
      Best line: x = 10
        bairn where x < 10 (3 villages)
        child where x > 10 (2 villages)
      No exceptions.
      +------------------------------------------------------------------------+
      |                                            |                           |
      |                                            |                           |
      |                   a                        |                       b   |
      |                                            |                           |
      |                                            |                           |
      |                                            |                           |
      |                                            |                           |
      |                                            |                           |
      |                                            |                           |
      |                                            |                           |
      |   a                               a        |       b                   |
      |                                            |                           |
      +------------------------------------------------------------------------+
      a=bairn  b=child

    Group 1: at least 100% alike, compared in at least 4 villages
      stream: beck / brook
      child: bairn / child
      +------------------------------------------------------------------------+
      |                                         /  |                           |
      |                                        /   |                           |
      |                   o                   /    |                       o   |
      |                                      /     |                           |
      |                                     /      |                           |
      |                                    /       |                           |
      |                                   /        |                           |
      |                                  /         |                           |
      |                                 /          |                           |
      |                                /           |                           |
      |   o                           /   o        |       o                   |
      |                              /             |                           |
      +------------------------------------------------------------------------+

    """
  with_tool(() => {
    expect run_command("-", input: input) == CommandResult { stdout: expected }
  })
}
