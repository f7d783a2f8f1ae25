// Reads the lines that list stickers: the classes, and what's owned and ordered.
part proofs/sticker_lines

import ../stickers { Run }
import ../stock { most_classes }
import ./lines { Heading, Line, file_mistake }

// Each class's stickers by its name, in the order of the file.
pub type Classes = Map<Text, List<Run>>

pub spec fn times_in_album(classes: Classes, prefix: Str, number: Int) -> Int {
  classes.entry_list().sum(entry => stickers.times_listed(entry.value, prefix, number))
}

// Fails if the line has a word such as "1-1,200", which is both a list and one run that it may
// mean.
fn check_commas(line: Line, may_mean: fn(Run) -> Bool) {
  for word in line.value.words().map(word => word.trim_chars(",")) {
    if Run.parse_with_commas(word) is some(run) and may_mean(run) {
      fail line.mistake(
        "\"{word}\" has a comma that may mark thousands, so leave it out or put a space after it"
      )
    }
  }
}

fn parse_runs(line: Line) -> List<Run> {
  var runs = List<Run>()
  for part in line.value.split(',') {
    for word in part.words() {
      run = Run.parse(word)
        else fail line.mistake("\"{word}\" isn't a sticker such as 7 or F3, or a run such as 1-20")
      runs.push(run)
    }
  }

  runs
}

// Returns the classes with no stickers in them yet. This is quick however long their lists are.
pub fn name_classes(lines: [Line]) -> Classes {
  var classes = Classes()
  for line in lines {
    :class(name) = line.heading else continue
    classes[name] = []
    if classes.size > most_classes {
      fail line.mistake(
        "an album can have at most {most_classes} classes, so make one for each rarity, and not for each team or page"
      )
    }
  }

  classes
}

pub fn parse_classes(lines: [Line]) -> Classes {
  claim if succeeds { result.size <= most_classes }

  // No sticker is in two classes, or twice in one.
  claim if succeeds {
    every prefix: Text {
      every number: Int { times_in_album(result, prefix, number) <= 1 }
    }
  }

  var classes = name_classes(lines), total: Size = 0
  for line in lines {
    :class(name) = line.heading else continue
    check_commas(line, _ => true)
    runs = parse_runs(line)
    if runs.is_empty() {
      fail line.mistake("expected the class's stickers, such as 1-20")
    }

    for run in runs {
      for other_name, others in classes {
        if others.filter_map(other => other.overlap(run)).first() is some(shared) {
          fail line.mistake("sticker {shared.first_sticker()} is already in class {other_name}")
        }
      }

      total = Size.of(total + run.count()) else fail line.mistake("too many stickers to count")
      proof is_new_to_album(run, classes)
      spec before = classes
      classes[name].push(run)
      prove every prefix: Text {
        every number: Int {
          times_in_album(classes, prefix, number)
            == times_in_album(before, prefix, number) + if run.has(prefix, number) { 1 } else { 0 }
        }
      }
    }
  }

  if classes.is_empty() {
    fail file_mistake("there's no line such as \"class common: 1-600\"")
  }

  classes
}

// Returns the stickers on the lines with this heading, which may list one more than once.
pub fn parse_listed(heading: Heading, lines: [Line], classes: Classes) -> List<Run> {
  // Every sticker that's listed is in the album.
  claim if succeeds {
    every prefix: Text {
      every number: Int {
        stickers.times_listed(result, prefix, number) == 0
          or times_in_album(classes, prefix, number) > 0
      }
    }
  }

  in_album = classes.values().flat_map(runs => runs)
  proof listed_in_all_classes(classes)
  var listed = List<Run>()
  for line in lines {
    invariant every prefix: Text {
      every number: Int {
        stickers.times_listed(listed, prefix, number) == 0
          or stickers.times_listed(in_album, prefix, number) > 0
      }
    }

    if line.heading != heading { continue }
    check_commas(line, run => stickers.without([run], in_album).is_empty())
    for run in parse_runs(line) {
      if stickers.without([run], in_album).min_by(stray => stray.first) is some(stray) {
        fail line.mistake("sticker {stray.first_sticker()} isn't in any class")
      }

      listed.push(run)
    }
  }

  listed
}
