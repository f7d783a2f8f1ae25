// Runs the real main on a simulated machine. The tests in command/ share the helpers here.
import server/scenarios { CommandResult, run_command }

// A pack is one of the six pairs of four stickers, so its odds can be worked out by hand.
pub const pairs = """
  pack price: 1.00
  single price: 1.50
  order limit: 2
  duplicates in a pack: no
  class plain: 1-4
  slots 2: plain
  """

pub fn run(arguments: Str, album: Str) -> CommandResult {
  var outcome = CommandResult {}
  scenarios.run(main, autostart: false, files: [("album.txt", album)], () => {
    outcome = run_command(arguments, input: album)
  })

  outcome
}

// Returns the part of the report that starts with this title.
fn find_section(title: Str, report: Str) -> Text {
  found = report.split_text("\n\n").first_where(part => part.starts_with(title))
  (found else panic("the report has no such section")).trim_end()
}

// Returns one section of the album's report, which has to come with no message.
pub fn section(title: Str, album: Str, options: Str = "") -> Text {
  outcome = run("album.txt {options}", album)
  expect outcome.exit_code == 0 and outcome.stderr == ""
  find_section(title, outcome.stdout)
}

// Returns the words of each row in the table with this title.
pub fn rows_under(title: Str, report: Str) -> List<List<Text>> {
  find_section(title, report).lines()[2..].map(row => row.words().map(word => Text(word)))
}

// Returns what the budgets add to the report, which is otherwise as it is without them.
pub fn budget_section(album: Str, budgets: Str, options: Str = "") -> Text {
  before = run("album.txt {options}", album)
  outcome =
    run("album.txt {options} {budgets.words().map(word => "--budget {word}").join(" ")}", album)
  expect outcome.exit_code == 0 and outcome.stderr == ""
  expect outcome.stdout.starts_with("{before.stdout}\n") and outcome.stdout.ends_with("\n")
  outcome.stdout[before.stdout.size + 1..outcome.stdout.size - 1]
}

// Stands for a main whose work takes as many seconds as its argument says.
fn main_that_takes_long() -> u8 {
  seconds = Env.args()[0].to_int() else panic("the test gives a number")
  with_notice_if_slow(() => {
    Console.print(tasks.sleep(Duration.from_seconds(seconds)).name)
    3
  })
}

test "work that takes over five seconds gets one notice, and goes on to its end" with scenarios {
  seconds = each(0, 4, 6, 30)
  notice = "album: still working, which can take minutes for a large album\n"
  scenarios.run(main_that_takes_long, autostart: false, () => {
    start = Clock.monotonic()
    expect run_command("{seconds}") == CommandResult {
      exit_code: 3,
      stdout: "woke\n",
      stderr: if seconds > 5 { notice } else { "" },
    }

    expect Clock.monotonic() - start < Duration.from_seconds(seconds) + 500ms
  })
}

test "a file that isn't text" with scenarios {
  scenarios.run(main, autostart: false, () => {
    scenarios.write_file("album.txt", concat([pairs, [0xff]]))
    expect run_command("album.txt")
      == CommandResult { exit_code: 1, stderr: "album: the file isn't UTF-8 text\n" }
  })
}

test "a file that can't be read" with scenarios {
  expect run("other.txt", pairs)
    == CommandResult { exit_code: 2, stderr: "album: \"other.txt\": no such file or folder\n" }
}
