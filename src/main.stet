import big { Nat }
import cli
import cores
import io
import system
import tasks
import ./album { Album }
import ./forecast
import ./money
import ./report { Extras }
import ./memory { OutOfMemory }

// About where the expected cost starts to take seconds.
const many_states = 5_000_000

const longest_silence = 5s

// Gives the odds and the cost of finishing a sticker album, and says when to stop buying packs.
data Options {
  file: cli.FileOrDash,  // the album's description, or - for standard input
  packs: List<Nat>,      // also give the chance of completing with N packs
  budget: List<Text>,    // also give the chance of finishing for AMOUNT or less
  fractions: Bool,       // give the next pack's chances as exact fractions
  full_table: Bool,      // list every case of when to stop, however many there are
}

Options is cli.Cli {
  file as "FILE", packs as "--packs N", budget as "--budget AMOUNT"
}

fn main() -> u8 {
  options = cli.read<Options>("album") catch e {
    return if e.name == "--budget" { refuse_budget() } else { cli.report(e) }
  }

  var budgets = List<Nat>()
  for word in options.budget {
    budgets.push(money.read_amount(word) else return refuse_budget())
  }

  bytes = io.reader_or_stdin(options.file.path()).read_all() catch e { return stop(2, "{e}") }
  with_notice_if_slow(() => answer(bytes, options, budgets))
}

data Finished { exit_code: u8 }

// Returns the work's exit code. The work never pauses, so the clock is watched on a second thread.
fn with_notice_if_slow(work: concurrent fn() -> u8) -> u8 {
  cores.each(2, thread => {
    // Only a failure cuts the other thread's sleep short.
    if thread == 0 { fail Finished { exit_code: work() } }
    if tasks.sleep(longest_silence) is :woke {
      io.print_error("album: still working, which can take minutes for a large album")
    }
  }) catch finished {
    return finished.exit_code
  }

  panic("the work ends by failing with its exit code")
}

// Prints the report on the album in this file, or what's wrong with it, and returns the exit code.
fn answer(bytes: [u8], options: Options, budgets: [Nat]) -> u8 {
  text = bytes.utf8() else return stop(1, "the file isn't UTF-8 text")
  if album.may_take_long(text) {
    io.print_error("album: this may take a long time, as the album has many classes or large packs")
  }

  described = album.parse(text) catch mistake {
    place = if mistake.line_number is some(number) { "line {number}: " } else { "" }
    return stop(1, "{place}{mistake.message}")
  }

  extras = Extras {
    extra_packs: options.packs,
    shows_fractions: options.fractions,
    shows_full_table: options.full_table,
  }

  print_report(described, extras, budgets) catch e { stop(3, "the report is incomplete: {e}") }
}

// Prints the quick sections first, so that they can be read while the cost is worked out. Returns
// the exit code.
fn print_report(described: Album, extras: Extras, budgets: [Nat]) -> u8 {
  io.write_stdout(report.odds_and_advice(described, extras))
  if described.missing.sum() == 0 { return 0 }

  states = forecast.count_states(described.missing)
    else return stop(1, "too many stickers are missing to work out the expected cost")
  print_expected_cost(described, states) catch OutOfMemory(_) {
    return stop(1, "there isn't enough memory to work out the expected cost")
  }

  if budgets.is_empty() { return 0 }
  section = report.within_budgets(described, budgets) catch OutOfMemory(_) {
    return stop(1, "there isn't enough memory to work out the chances within a budget")
  }

  io.write_stdout("\n" + section)
  0
}

fn print_expected_cost(described: Album, states: Int) {
  memory.check_room(forecast.count_bytes(described.pack, described.missing))
  if states > many_states {
    io.print_error(
      "album: the expected cost may take a while, as it covers {states.with_commas()} states of the album"
    )
  }

  io.write_stdout("\n" + report.expected_cost(described))
}

fn refuse_budget() -> u8 {
  cli.report(cli.invalid("album", "--budget must be an amount such as 120 or 99.50"))
}

// Prints the message on standard error, and returns the exit code.
fn stop(exit_code: u8, message: Str) -> u8 {
  io.report(exit_code, "album: {system.unquoted_line(message)}")
}
