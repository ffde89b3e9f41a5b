// These tests run the real main on a simulated machine.
import server/scenarios { becomes_true, run_command, start_command }

fn with_tool(scene: fn()) { scenarios.run(main, autostart: false, scene) }

test "it shows the table before it waits, and answers each line as it comes" with scenarios {
  with_tool(() => {
    process = start_command("--table 1")
    expect becomes_true(1s, () => process.stdout().contains("Round 1 of 20"))
    process.type_text("no such\n")
    expect becomes_true(1s, () => process.stdout().contains("There's no \"no\" on the table."))
    process.type_text("quit\n")
    expect process.wait_for_exit(1s) == 0
  })
}

test "the end of the input is the same as quit" with scenarios {
  with_tool(() => {
    expect run_command("--table 1", input: "") == run_command("--table 1", input: "quit\nhelp\n")
  })
}

test "a random table can be played again by its number" with scenarios {
  with_tool(() => {
    first = run_command("", input: "")
    number = first.stdout.words().get(4) else panic("no heading")
    expect run_command("--table {number.trim_suffix(",")}", input: "") == first
  })
}

test "random tables differ" with scenarios {
  with_tool(() => {
    expect run_command("", input: "").stdout != run_command("", input: "").stdout
  })
}

test "table 4 plays as README.md shows" with scenarios {
  with_tool(() => {
    shown = """
      You swap treat swilled -> sweet trilled.
        Menu: sweet craw, slack tail, trilled chart, hazed snout, reamed brash, dosed blow
      Gaston swaps hazed brash -> braised hash.
        Menu: sweet craw, slack tail, trilled chart, braised snout, reamed hash, dosed blow
        A diner peers at the reamed hash and asks for the manager.
      He mutters the chain he has in mind:
        you: craw slack -> slaw crack (sweet slaw for you)
          sweet slaw, crack tail, trilled chart, braised snout, reamed hash, dosed blow
        Gaston: crack reamed -> rack creamed (creamed hash for Gaston)
          rack tail, trilled chart, braised snout, creamed hash, dosed blow
      """
    expect run_command("--table 4", input: "treat swilled\n").stdout
      .contains("\n\n{shown}\n\nRound 2 of 20.")
  })
}

test "with a poker face, the rival makes the same swap and hides his chain" with scenarios {
  with_tool(() => {
    open = run_command("--table 4", input: "treat swilled\n").stdout
    hidden = run_command("--table 4 --poker-face", input: "treat swilled\n").stdout
    expect [open, hidden].all(text => text.contains("Gaston swaps hazed brash -> braised hash."))
    expect open.contains("you: craw slack") and not hidden.contains("you: craw slack")
  })
}

test "it exits with 1 if its output is closed in the middle of a duel" with scenarios {
  with_tool(() => {
    process = start_command("--table 4")
    expect becomes_true(1s, () => process.stdout().contains("Your swap?"))
    process.close_output()
    process.type_text("treat swilled\n")
    expect process.wait_for_exit(1s) == 1
    expect process.stderr() == "waiters: \"standard output\": it's closed\n"
  })
}

test "--level sets how long the rival's chain is" with scenarios {
  (level, muttered) = each(("trainee", 0), ("waiter", 2), ("maitre", 4))
  with_tool(() => {
    output = run_command("--table 4 --level {level}", input: "treat swilled\n").stdout
    lines = output.lines()
    expect lines[0] == "THE SPOONERISM WAITERS: table 4, against Gaston the {level}"
    expect lines.count(line => line.starts_with("  you: ") or line.starts_with("  Gaston: "))
      == muttered
  })
}

test "a wrong option exits with 2" with scenarios {
  with_tool(() => {
    expect run_command(each("--level chef", "--table x", "extra")).exit_code == 2
  })
}

test "a wrong option is explained on standard error" with scenarios {
  with_tool(() => {
    wrong = run_command("--table x")
    expect wrong.stderr == "waiters: --table has to be an integer (see --help)\n"
    expect wrong.stdout == ""
  })
}

test "--help lists the options, and starts no duel" with scenarios {
  with_tool(() => {
    help = run_command(each("--help", "-h", "--table 4 --help"))
    expect help.exit_code == 0 and help.stderr == ""
    expect help.stdout.lines().map(line => line.words().first() else "")
      == ["usage:", "A", "--level", "--poker-face", "--table", "-h,"]
  })
}
