import cli
import io
import system
import ./album
import ./report

// Gives the odds and the cost of finishing a sticker album, and says when to stop buying packs.
data Options {
  file: cli.FileOrDash,  // the album's description, or - for standard input
}

Options is cli.Cli { file as "FILE" }

fn main() -> u8 {
  options = cli.read<Options>("album") catch e { return cli.report(e) }
  bytes = io.reader_or_stdin(options.file.path()).read_all() catch e { return stop(2, "{e}") }
  text = bytes.utf8() else return stop(1, "the file isn't UTF-8 text")
  described = album.parse(text) catch mistake {
    place = if mistake.line_number is some(number) { "line {number}: " } else { "" }
    return stop(1, "{place}{mistake.message}")
  }

  output = report.report(described)
  io.write_stdout(output) catch e { return stop(3, "the report is incomplete: {e}") }
  0
}

// Prints the message on standard error, and returns the exit code.
fn stop(exit_code: u8, message: Str) -> u8 {
  io.report(exit_code, "album: {system.unquoted_line(message)}")
}
