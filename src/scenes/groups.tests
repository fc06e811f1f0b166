// Which words the report groups, and in what order.
import server/scenarios { CommandResult, run_command }
import ../main { with_tool }

test "words that split the villages alike are grouped" with scenarios {
  input = """
    v,x,y,one,two,three,four
    A,0,0,a,z,p,s
    B,0,1,a,z,q,s
    C,1,0,a,z,p,t
    D,2,1,b,y,q,t
    E,2,0,b,,p,t
    """
  with_tool(() => {
    expect run_command("- --no-maps", input: input).stdout.ends_with("""
      Group 1: at least 100% alike, compared in at least 4 villages
        one: a / b
        two: y / z

      In no group:
        three: p / q
        four: s / t

      """)
    expect run_command("- --alike 50", input: input).stdout.contains("""
      Group 1: at least 50% alike, compared in at least 4 villages
        one: a / b
        two: y / z
        four: s / t
      """)
    expect run_command("in --alike 0").exit_code == 2
    expect run_command("in --alike 101").exit_code == 2
  })
}

// Ten villages in a row, in which container and stream are 80% alike. `cowshed` has the answers for
// a third thing, with a comma between each village's and the next's.
fn with_cowshed(cowshed: Str) -> Text {
  var survey = "village,x,y,container,stream,cowshed\n"
  for i, answer in cowshed.split(',').list() {
    container = if i < 5 { "pail" } else { "bucket" }
    stream = if i < 6 { "beck" } else { "brook" }
    survey.add("V{i},{2 * i},0,{container},{stream},{answer}\n")
  }

  survey
}

test "a word with two answers doesn't break up a well-attested group" with scenarios {
  expected = """
    container: bucket / pail
      10 of 10 villages answered.
      Best line: x = 9
        bucket where x > 9 (5 villages)
        pail where x < 9 (5 villages)
      No exceptions.

    stream: beck / brook
      10 of 10 villages answered.
      Best line: x = 11
        beck where x < 11 (6 villages)
        brook where x > 11 (4 villages)
      No exceptions.

    cowshed: byre / shippon
      2 of 10 villages answered.
      Best line: x = 9
        byre where x < 9 (1 village)
        shippon where x > 9 (1 village)
      No exceptions.

    Group 1: at least 80% alike, compared in at least 10 villages
      container: bucket / pail
      stream: beck / brook

    In no group:
      cowshed: byre / shippon

    """
  with_tool(() => {
    expect run_command("- --no-maps", input: with_cowshed(",,,,byre,shippon,,,,"))
      == CommandResult { stdout: expected }
  })
}

test "a word with fewer answers still wins if its pair is stronger" with scenarios {
  input = with_cowshed(",,byre,byre,byre,shippon,shippon,shippon,,")
  with_tool(() => {
    expect run_command("- --no-maps", input: input).stdout.ends_with("""
      Group 1: at least 100% alike, compared in at least 6 villages
        container: bucket / pail
        cowshed: byre / shippon

      In no group:
        stream: beck / brook

      """)
  })
}

test "two villages are enough for a group" with scenarios {
  input = with_cowshed(",,,,byre,shippon,,,,").replace("beck", "").replace("brook", "")
  with_tool(() => {
    expect run_command("- --no-maps", input: input).stdout.ends_with("""
      Group 1: at least 100% alike, compared in at least 2 villages
        container: bucket / pail
        cowshed: byre / shippon

      """)
  })
}

test "equal strengths are settled by name, and printed in the order of the columns" with scenarios {
  input = """
    village,x,y,stream,container,child
    Ash,0,0,beck,pail,bairn
    Birch,2,0,beck,pail,bairn
    Cedar,4,0,beck,pail,bairn
    Dale,6,0,beck,pail,bairn
    Elm,8,0,beck,pail,child
    Fir,10,0,beck,bucket,child
    Glen,12,0,brook,bucket,child
    Holt,14,0,brook,bucket,child
    Ings,16,0,brook,bucket,child
    Jura,18,0,brook,bucket,child
    """
  with_tool(() => {
    printed = run_command("- --no-maps", input: input).stdout
    expect printed.starts_with("stream: beck / brook\n")
    expect printed.ends_with("""
      Group 1: at least 80% alike, compared in at least 10 villages
        container: bucket / pail
        child: bairn / child

      In no group:
        stream: beck / brook

      """)
  })
}

test "two words for one thing can share a group" with scenarios {
  input = """
    village,x,y,stream
    Ash,0,0,burn
    Birch,2,0,burn
    Cedar,4,0,beck
    Dale,6,0,brook
    Elm,8,0,brook
    """
  expected = """
    stream: beck / other words
      5 of 5 villages answered.
      Best line: x = -1
        It leaves every village that counts on the side of other words. No line between them does as well.
      1 exception:
        Cedar  (4, 0)  says beck
      No perfect straight division exists, since the hulls with these corners overlap:
        beck         (4, 0)
        other words  (0, 0) (8, 0)

    stream: brook / other words
      5 of 5 villages answered.
      Best line: x = 5
        brook where x > 5 (2 villages)
        other words where x < 5 (3 villages)
      No exceptions.

    stream: burn / other words
      5 of 5 villages answered.
      Best line: x = 3
        burn where x < 3 (2 villages)
        other words where x > 3 (3 villages)
      No exceptions.

    Group 1: at least 66% alike, compared in at least 5 villages
      stream: brook / other words
      stream: burn / other words

    In no group:
      stream: beck / other words

    """
  with_tool(() => {
    expect run_command("- --no-maps --alike 66", input: input) == CommandResult { stdout: expected }
  })
}
