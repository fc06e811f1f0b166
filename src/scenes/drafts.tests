// What --draft prints and refuses.
import server/scenarios { CommandResult, read_file, run_command, write_file }
import ../main { with_tool }

test "a draft has every two words with enough villages on each side" with scenarios {
  input = """
    village,x,y,"stream, small",child,container
    Ash,0,0,burn,bairn,pail
    Birch,2,0,burn,bairn/child,pail
    Cedar,4,0,beck,bairn/child,pail
    Dale,6,0,beck/brook,child,pail
    Elm,8,0,beck,child,Bucket
    Fir,10,0,brook,child,Bucket
    Glen,12,0,brook,N/A,?/pail
    Holt,14,0,gill,N/A,
    """
  expected = """
    thing,words,against
    "stream, small",beck,brook
    "stream, small",beck,burn
    "stream, small",brook,burn
    container,Bucket,pail

    """
  with_tool(() => {
    expect run_command("- --draft 2", input: input) == CommandResult { stdout: expected }
  })
}

test "a draft needs a number from 1 up, and can't go with a list or maps" with scenarios {
  options = each("0", "-1", "1.5", "", "1 --list list.csv", "1 --svg maps.svg")
  with_tool(() => {
    write_file("list.csv", "thing,words,against\nstream,beck,brook\n")
    refused = run_command("in --draft {options}")
    expect refused.exit_code == 2 and refused.stdout == "" and refused.stderr.contains("--draft")
    expect read_file("maps.svg") is none
  })
}

test "a draft with a list is refused with the reason" with scenarios {
  input = "village,x,y,stream\nAsh,0,0,beck\nBirch,2,0,brook\n"
  with_tool(() => {
    write_file("list.csv", "thing,words,against\nstream,beck,brook\n")
    refused = run_command("- --draft 1 --list list.csv", input: input)
    expect refused.exit_code == 2 and refused.stdout == ""
    expect refused.stderr.contains("--draft can't go with --list or --svg")
  })
}
