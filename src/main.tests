// These tests run the real main on a simulated machine.
import server/scenarios { run_command, start_command }

fn with_tool(scene: fn()) { scenarios.run(main, autostart: false, scene) }

// Plays town 1, and returns what's printed after the briefing.
fn replies(input: Str) -> Text {
  result = run_command("--town 1", input: input)
  expect result.exit_code == 0 and result.stderr == ""
  (_, some(after)) = result.stdout.cut_text("Your orders?\n") else panic("the game asks for orders")
  after
}

test "orders are carried out and paid for, one lot at a time" with scenarios {
  with_tool(() => {
    expect replies("seal F3 D3 F3\nopen J5\nquit\nmap\n") == """
      F3: You seal the cellar of the toyshop.
      D3: There's no cellar here.
      F3: It's already sealed.
      [Season 1 of 12, $42,000 to spend] Your orders?
      J5: That costs $45,000, and you have $42,000.
      [Season 1 of 12, $42,000 to spend] Your orders?
      You hand in your boots.

      """
  })
}

test "a mistyped line costs nothing" with scenarios {
  with_tool(() => {
    expect replies("hole A1 Z9\n") == """
      Lots are named from A1 to J7. Nothing was done.
      [Season 1 of 12, $60,000 to spend] Your orders?

      """
  })
}

test "every storm brings its maps and reports, and the twelfth a verdict" with scenarios {
  with_tool(() => {
    output = replies("next\n".repeat(13))
    for part in ["Water in cellars", "Damage: $", "liters of rain"] {
      expect output.count(part) == 12
    }

    expect output.count("still buried") == 1 and output.contains("You're dismissed.")
    expect output.ends_with("--town 1.\n")
  })
}

test "every line of every reply is printed" with scenarios {
  with_tool(() => {
    input: List<Text> = ["help", "hole J4 J5", "seal F3", "next", "report", "b2 ".repeat(50)]
    var game = Game(1), expected = ""
    for line in input { expected += respond(edit game, line).lines.join("\n") + "\n" }
    expect replies(input.join("\n")) == expected
  })
}

test "every command's output fits in 80 columns" with scenarios {
  with_tool(() => {
    input =
      "help\nhole A1 J4 J5\nseal F3\npump E3\ndrain E3\nnext\nwiden G4\nopen D3\nlook F3 E3 D3 J5\n"
    output =
      run_command("--town 1", input: input + "voters\nholes\nreport\nwater\nmap\nnext\n").stdout
    for line in output.lines() { expect line.size <= 80 }
  })
}

test "a town is chosen if none is named, and a bad number is refused" with scenarios {
  with_tool(() => {
    expect run_command("").stdout.starts_with("THE RIVER UNDER MAIN STREET")
    for number in ["x", "4294967296"] {
      result = run_command("--town {number}")
      expect result.exit_code == 2 and result.stdout == "" and result.stderr.contains("--town")
    }

    expect run_command("--help").stdout.contains("--town")
  })
}

test "a reader that goes away ends the game with 141" with scenarios {
  with_tool(() => {
    process = start_command("--town 1")
    process.close_output()
    expect process.wait_for_exit(1m) == 141
  })
}

test "the briefing says that the job takes both 70% and the vote" with scenarios {
  with_tool(() => {
    expect run_command("--town 6").stdout.contains("""
      You have three years and $60,000 a season. To keep the job, you must prevent
      70% of the flood damage and also win a vote. The almanac says that your last
      winter will bring the storm of the century.

      Then the town votes, and you need two thirds. `voters` shows who's with you.

      --- The storm before you came
      """)
  })
}

const readme: [u8] = embed "../README.md"

test "the README's example runs as shown" with scenarios {
  page = readme.utf8() else panic("it's text")
  [_, example, _] = page.split_text("```\n").list() else panic("it has one fenced block")

  // The player types the line after each prompt, and the game prints the rest.
  var typed = "", printed = "", is_asking = false
  for line in example.lines() {
    if is_asking { typed += "{line}\n" } else { printed += "{line}\n" }
    is_asking = line.ends_with("Your orders?")
  }

  with_tool(() => {
    expect typed != "" and run_command("--town 1", input: typed).stdout.contains(printed)
  })
}
