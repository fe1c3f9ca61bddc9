// pyrofit TOLERANCE [--table-bytes N] [--trim D]
import cli
import io
import ./accuracy { Degrees, Trim }
import ./notice
import ./report
import ./routine { Routine }
import ./search { TableBytes, choice }
import ./segments
import ./starts { Ranking }
import ./target { Found, Target }

// Prints the cheapest integer routine that it can find for turning a pyrometer's readings into
// temperatures. Exits with 1 if none is within the tolerance.
data Options {
  tolerance: Degrees,  // the largest error to allow, in degrees Celsius, to at most 6 places
  table_bytes: TableBytes = 0,  // the most bytes to spend on tables
  trim: Trim = 0,  // degrees Celsius to add to every temperature, to at most 6 places
} where tolerance >= 0, "the tolerance can't be negative"

Options is cli.Cli {
  tolerance as "TOLERANCE", table_bytes as "--table-bytes N", trim as "--trim D"
}

pub fn main() -> u8 { run(starts.ranking) }

// The real ranking is too large for a proof to look into, so the claims are about any ranking.
fn run(ranking: Ranking) -> u8 {
  // Lost output exits with 3, whatever it was. cli can print through Console, which wouldn't tell
  // us of a loss.
  claim never uses Stdout except [io.write_stdout, cli.read, cli.report]
  claim Console.print never called and Console.line never called
  claim (result == 3) == (io.write_stdout failed io.Error)
  claim io.write_stdout.calls.size == if result == 1 or result == 2 { 0 } else { 1 }

  claim cli.read<Options> called and answer.calls.size <= 1
  claim before answer(_, _, _) { cli.read<Options> returned _ }
  claim after cli.read<Options>(_, _, _, _, _) returned options {
    any answer(_, target, allowed) returned code {
      target.tolerance == options.tolerance
        and target.trim == options.trim
        and allowed == options.table_bytes
        and result == code
    }
  }

  options = cli.read<Options>("pyrofit", reject_repeats: true, prints_help: false) catch e {
    if e.reason is not :help { return cli.report(e) }
    return print(e.help.map(line => "{line}\n").join(""))
  }

  target = Target { tolerance: options.tolerance, trim: options.trim }
  answer(ranking, target, options.table_bytes)
}

// Replies to a request, and then gives any notices about its trim. Returns the exit code.
fn answer(ranking: Ranking, target: Target, allowed: TableBytes) -> u8 {
  spec chosen = choice(ranking, segments.cheapest_first(), target, allowed)
  spec untrimmed = choice(ranking, segments.cheapest_first(), Target { ..target, trim: 0 }, allowed)
  claim has_replied(result, chosen, target, allowed)
  claim if result == 3 { io.print_error never called } else { notice.has_told(untrimmed, chosen) }

  // The notices follow the reply, and there's no other way to print.
  claim before io.print_error(_) { io.write_stdout returned _ or io.report returned 1 }
  claim never uses Stdout except [io.write_stdout]
  claim never uses Stderr except [io.print_error]

  found = search.cheapest(ranking, target, allowed)
  code = reply(found, target)
  if code != 3 {
    notice.tell_of_trim(ranking, target, allowed, found?.routine)
  }

  code
}

// Prints the routine or the refusal. Returns the exit code.
fn reply(found: Found?, target: Target) -> u8 {
  match found {
    some(winner) => print(report.text(winner, target))
    none => io.report(1, "pyrofit: no routine was found within {target.tolerance} °C")
  }
}

// Returns the exit code.
fn print(text: Str) -> u8 {
  io.write_stdout(text) catch e { return io.report(3, "pyrofit: output was lost: {e}") }
  0
}

// What each exit code promises. The log only gets a run's one reason to fail.
spec fn has_replied(code: u8, chosen: Routine?, target: Target, allowed: Int) -> Bool {
  (code == 1) == (chosen is none)
    and Log.line.calls.size == (if code == 0 { 0 } else { 1 })
    and match code {
      0 => io.printed() is some(text) and report.is_right_answer(text, chosen, target, allowed)
      1 => io.write_stdout never called and io.report called
      3 => io.write_stdout failed io.Error
      else => false
    }
}
