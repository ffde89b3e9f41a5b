// Reads the player's lines, and prints the session's answers. The other modules use no ports.
import cli
import io
import ./deal { deal }
import ./narration
import ./rival { Level, Rival }
import ./screening
import ./session { Session }

// A word duel: swap opening sounds to turn a rival waiter's dishes into your diners' orders.
data Options {
  level: Level = :waiter,  // how far ahead Gaston looks: 1, 3 or 5 swaps
  poker_face: Bool,        // Gaston keeps the chain that he has in mind to himself
  table_number: Int?,      // play table number N, and not a random one
}

Options is cli.Cli { level as "--level", table_number as "--table N" }

// A random table gets a short number, so that it's easy to pass on to a friend.
const random_tables = 1_000_000

// It draws afresh after a table that's ruled out, so the rest are all equally likely.
fn random_table_number() -> Int {
  claim 0 <= result < 1_000_000 and screening.never_has_risky_word(deal(result).menu)

  loop {
    table_number = Random.below(random_tables)
    if not screening.has_risky_sounds(deal(table_number).menu) { return table_number }
  }
}

fn play(table_number: Int, rival: Rival) {
  var sitting = Session.new(deal(table_number), rival), input = io.stdin()
  io.write_stdout(narration.title(table_number, rival.level))
  io.write_stdout(sitting.greeting())
  while not sitting.has_quit {
    answer = match input.read_line() {
      some(line) => sitting.respond(line.utf8_lossy())
      none => sitting.quit()
    }

    io.write_stdout(answer)
  }
}

// Returns the exit code, and fails if the input or the output does.
fn run_command_line(arguments: [Str]) -> u8 {
  // A duel's number is the one that was typed, or else one that was screened.
  claim before play(table_number, _) {
    any cli.parse<Options>(_, _) returned options {
      options.table_number == table_number
        or (options.table_number is none and random_table_number() returned table_number)
    }
  }

  options = cli.parse<Options>("waiters", arguments) catch e {
    if e.reason is not :help { return io.report(2, "waiters: {e} (see --help)") }
    io.write_stdout(e.help.map(line => "{line}\n").join(""))
    return 0
  }

  table_number = options.table_number else random_table_number()
  play(table_number, Rival { level: options.level, has_poker_face: options.poker_face })
  0
}

fn main() -> u8 {
  // Any other way to print would choose its own exit code when the output is lost.
  claim never uses Console except [io.write_stdout]

  run_command_line(Env.args().map(argument => argument[..])) catch e {
    io.report(1, "waiters: {e}")
  }
}
