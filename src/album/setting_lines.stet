// Reads the lines that an album's file has just one of.
import ../advice { Limit, Price }
import ../money
import ./lines { Line, Setting, file_mistake }

pub fn line_for(setting: Setting, lines: [Line]) -> Line {
  found = lines.filter(line => line.heading == :setting(setting))
  if found.get(1) is some(again) { fail again.mistake("\"{setting.label}\" is given twice") }
  found.first() else fail file_mistake("there's no \"{setting.label}:\" line")
}

pub fn parse_price(line: Line) -> Price {
  money.read_price(line.value)
    else fail line.mistake("expected a price such as 1.25, with at most two decimal places")
}

pub fn parse_limit(line: Line) -> Limit {
  if line.value.to_int() is some(number) and Limit.of(number) is some(limit) { return limit }
  fail line.mistake("expected a number of stickers, which is 0 if none can be ordered")
}

pub fn parse_yes_or_no(line: Line) -> Bool {
  match line.value {
    "yes" => true
    "no" => false
    else => fail line.mistake("expected yes or no")
  }
}
