// The River Under Main Street. This is the only module that reads or prints.
import cli
import io
import ./game { Game }
import ./ledger { Ledger }
import ./session { respond }
import ./storm { run_season }
import ./story
import ./water { Basin }

// Water moves only in a season's run, so the claims on that cover the whole game.
claim never uses Basin.rain except [run_season]
claim never uses Basin.evaporate except [run_season]
claim never uses Basin.flow except [run_season]
claim never uses Basin.spill except [run_season]
claim never uses Basin.pump except [run_season]

// Only a storm adds to a ledger, and only `repay` settles one.
claim never uses Ledger.add_storm except [Game.end_season]
claim never uses Ledger.settle except [Game.repay]

// Manage a town built over a forgotten stream. Type `help` in the game for its commands.
data Options {
  town: u32?,  // play this town again, with the same weather
}

Options is cli.Cli { town as "--town NUMBER" }

fn print_lines(lines: [Text]) {
  for line in lines { Console.print(line) }
}

fn play(number: u32) {
  var game = Game(number), input = io.stdin()
  print_lines(story.briefing(game) + [story.status(game)])
  while input.read_line() is some(line) {
    reply = respond(edit game, line.utf8_lossy())
    print_lines(reply.lines)
    if reply.is_last { return }
  }
}

fn main() -> u8 {
  options = cli.read<Options>("river") catch e { return cli.report(e) }
  play(options.town else u32(Random.below(100_000))) catch e { return io.report(2, "river: {e}") }
  0
}
