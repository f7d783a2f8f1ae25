// Reads the file that describes an album. README.md has its format.
part proofs/album

import ./advice { Limit, Prices }
import ./album/lines { Heading, Line, Mistake, file_mistake, parse_lines }
import ./album/setting_lines { line_for, parse_limit, parse_price, parse_yes_or_no }
import ./album/slot_lines { parse_slots }
import ./pack { Pack }
import ./stickers { Run }
import ./stock { Stock, most_classes }

// From these on, the report may take long enough to look like a hang.
const many_classes = 6
const many_slots = 20

// Each list has an item for each class. A sticker is on the way if it's ordered and not yet owned.
pub data Album {
  names: List<Text>,
  owned: List<Int>,
  on_the_way: List<Int>,
  missing: List<Int>,
  has_ordered: Bool,
  pack: Pack,
  prices: Prices,  // Its limit is what's left of the publisher's.
}

// Each class's stickers by its name, in the order of the file.
type Classes = Map<Text, List<Run>>

pub fn parse(text: Str) -> Album {
  // A class's size is the number of its stickers, and the missing ones are those that are neither
  // owned nor ordered.
  // - Reading the runs of stickers from the text is only tested.
  claim if succeeds
      and parse_lines(text) returns lines
      and parse_classes(lines) returns classes
      and parse_listed(:owned, lines, classes) returns owned
      and parse_listed(:ordered, lines, classes) returns ordered {
    result.names == classes.keys()
      and result.pack.stock.sizes.size == classes.size
      and result.owned.size == classes.size
      and result.on_the_way.size == classes.size
      and result.missing.size == classes.size
      and every class, entry in classes.entry_list() {
        result.pack.stock.sizes[class] == entry.value.sum(run => run.last - run.first + 1)
          and result.owned[class] == entry.value.sum(run => run.count_inside(owned, []))
          and result.on_the_way[class] == entry.value.sum(run => run.count_inside(ordered, owned))
          and result.missing[class] == entry.value.sum(run => run.count_outside(owned + ordered))
      }
  }

  // Every sticker that's been ordered uses up one of the publisher's limit, even once it's owned.
  claim if succeeds
      and parse_lines(text) returns lines
      and parse_classes(lines) returns classes
      and parse_listed(:ordered, lines, classes) returns ordered
      and line_for(:order_limit, lines) returns line
      and parse_limit(line) returns limit {
    every more: Int {
      if more > 0 {
        (more <= result.prices.limit) == (count_listed(classes, ordered) + more <= limit)
      }
    }
  }

  // No sticker is counted twice, or left out.
  claim if succeeds {
    every class, size in result.pack.stock.sizes {
      result.owned[class] + result.on_the_way[class] + result.missing[class] == size
    }
  }

  // No count of missing stickers is negative, or more than its class has.
  claim if succeeds { result.pack.stock.could_miss(result.missing, []) }

  // An album of more than eight classes is refused, before any of its odds are worked out.
  claim if succeeds { result.names.size <= 8 }
  claim before Pack.new(drawn_from, _) { drawn_from.sizes.size <= 8 }

  lines = parse_lines(text)
  classes = parse_classes(lines)
  names = classes.keys()
  stock = Stock {
    sizes: classes.map((_, runs) => Size(count(runs))),
    no_duplicates: not parse_yes_or_no(line_for(:duplicates, lines)),
  }

  slots = parse_slots(lines, names, if stock.no_duplicates { stock.sizes.sum() } else { none })
  pack = Pack(stock, slots) catch flaw { fail explain(flaw, names, stock) }
  owned = parse_listed(:owned, lines, classes)
  ordered = parse_listed(:ordered, lines, classes)
  counts = classes.map((_, runs) => count_class(runs, owned, ordered))
  prices = Prices {
    pack: parse_price(line_for(:pack_price, lines)),
    single: parse_price(line_for(:single_price, lines)),
    limit: limit_left(
      parse_limit(line_for(:order_limit, lines)),
      counts.sum(class => class.ordered),
    ),
  }

  Album {
    names,
    owned: counts.map(class => class.owned),
    on_the_way: counts.map(class => class.on_the_way),
    missing: counts.map(class => class.missing),
    has_ordered: not ordered.is_empty(),
    pack,
    prices,
  }
}

// Whether the album has many classes, or large packs that mix them. `parse` can itself take long,
// so this reads just the classes' names and the slots, and leaves any mistake for it to point out.
pub fn may_take_long(text: Str) -> Bool {
  lines = parse_lines(text) catch _ { return false }
  names = name_classes(lines).keys() catch _ { return false }
  slots = parse_slots(lines, names, none) catch _ { return false }
  is_mixed = slots.any(slot => slot.choices.size > 1)
  names.size >= many_classes or (slots.size >= many_slots and is_mixed)
}

fn count(runs: [Run]) -> Int {
  claim result == runs.sum(run => run.last - run.first + 1)

  runs.sum(run => run.count())
}

// `ordered` includes the stickers that have since come.
data Counts { owned: Int, on_the_way: Int, missing: Int, ordered: Int }

fn count_class(runs: [Run], owned: [Run], ordered: [Run]) -> Counts {
  claim result.owned == runs.sum(run => run.count_inside(owned, []))
  claim result.on_the_way == runs.sum(run => run.count_inside(ordered, owned))
  claim result.missing == runs.sum(run => run.count_outside(owned + ordered))
  claim result.ordered == runs.sum(run => run.count_inside(ordered, []))

  // Each count but the missing one is the difference between two counts of what's left.
  proof stickers.listed_or_not(runs, owned)
  proof stickers.listed_or_not(runs, ordered)
  proof stickers.inside_or_outside(runs, ordered, owned)
  not_owned = stickers.without(runs, owned)
  missing = count(stickers.without(not_owned, ordered))
  Counts {
    owned: count(runs) - count(not_owned),
    on_the_way: count(not_owned) - missing,
    missing,
    ordered: count(runs) - count(stickers.without(runs, ordered)),
  }
}

// More than the limit may have been ordered, if the publisher has lowered it since.
fn limit_left(limit: Limit, ordered: Int) -> Limit {
  if ordered < limit { limit - ordered } else { 0 }
}

spec fn count_listed(classes: Classes, listed: [Run]) -> Int {
  classes.entry_list().sum(entry => entry.value.sum(run => run.count_inside(listed, [])))
}

spec fn times_in_album(classes: Classes, prefix: Str, number: Int) -> Int {
  classes.entry_list().sum(entry => stickers.times_listed(entry.value, prefix, number))
}

fn explain(flaw: pack.Flaw, names: [Text], stock: Stock) -> Mistake {
  file_mistake(match flaw {
    :never_drawn(class) => "no slot can hold class {names[class]}"
    :too_few(class) => "class {names[class]} has fewer stickers than slots that can hold it, but a pack has no duplicates, so name it in at most {stock.sizes[class]} of the slots"
  })
}

// Fails if the line has a word such as "1-1,200", which is both a list and one run that it may
// mean.
fn check_commas(line: Line, may_mean: fn(Run) -> Bool) {
  for word in line.value.words().map(word => word.trim_chars(",")) {
    if Run.parse_with_commas(word) is some(run) and may_mean(run) {
      fail line.mistake(
        "\"{word}\" has a comma that may mark thousands, so leave it out or put a space after it"
      )
    }
  }
}

fn parse_runs(line: Line) -> List<Run> {
  var runs = List<Run>()
  for part in line.value.split(',') {
    for word in part.words() {
      run = Run.parse(word)
        else fail line.mistake("\"{word}\" isn't a sticker such as 7 or F3, or a run such as 1-20")
      runs.push(run)
    }
  }

  runs
}

// Returns the classes with no stickers in them yet. This is quick however long their lists are.
fn name_classes(lines: [Line]) -> Classes {
  var classes = Classes()
  for line in lines {
    :class(name) = line.heading else continue
    classes[name] = []
    if classes.size > most_classes {
      fail line.mistake(
        "an album can have at most {most_classes} classes, so make one for each rarity, and not for each team or page"
      )
    }
  }

  classes
}

fn parse_classes(lines: [Line]) -> Classes {
  claim if succeeds { result.size <= most_classes }

  // No sticker is in two classes, or twice in one.
  claim if succeeds {
    every prefix: Text {
      every number: Int { times_in_album(result, prefix, number) <= 1 }
    }
  }

  var classes = name_classes(lines), total: Size = 0
  for line in lines {
    invariant every prefix: Text {
      every number: Int { times_in_album(classes, prefix, number) <= 1 }
    }

    :class(name) = line.heading else continue
    check_commas(line, _ => true)
    runs = parse_runs(line)
    if runs.is_empty() {
      fail line.mistake("expected the class's stickers, such as 1-20")
    }

    for run in runs {
      invariant every prefix: Text {
        every number: Int { times_in_album(classes, prefix, number) <= 1 }
      }

      for other_name, others in classes {
        invariant every seen, its in classes {
          _rest.has(seen) or its.all(other => run.is_apart_from(other))
        }

        if others.filter_map(other => other.overlap(run)).first() is some(shared) {
          fail line.mistake("sticker {shared.first_sticker()} is already in class {other_name}")
        }
      }

      total = Size.of(total + run.count()) else fail line.mistake("too many stickers to count")
      proof is_new_to_album(run, classes)
      spec before = classes
      classes[name].push(run)
      prove every prefix: Text {
        every number: Int {
          times_in_album(classes, prefix, number)
            == times_in_album(before, prefix, number) + if run.has(prefix, number) { 1 } else { 0 }
        }
      }
    }
  }

  if classes.is_empty() {
    fail file_mistake("there's no line such as \"class common: 1-600\"")
  }

  classes
}

// Returns the stickers on the lines with this heading, which may list one more than once.
fn parse_listed(heading: Heading, lines: [Line], classes: Classes) -> List<Run> {
  // Every sticker that's listed is in the album.
  claim if succeeds {
    every prefix: Text {
      every number: Int {
        stickers.times_listed(result, prefix, number) == 0
          or times_in_album(classes, prefix, number) > 0
      }
    }
  }

  in_album = classes.values().flat_map(runs => runs)
  proof listed_in_all_classes(classes)
  var listed = List<Run>()
  for line in lines {
    invariant every prefix: Text {
      every number: Int {
        stickers.times_listed(listed, prefix, number) == 0
          or stickers.times_listed(in_album, prefix, number) > 0
      }
    }

    if line.heading != heading { continue }
    check_commas(line, run => stickers.without([run], in_album).is_empty())
    for run in parse_runs(line) {
      if stickers.without([run], in_album).min_by(stray => stray.first) is some(stray) {
        fail line.mistake("sticker {stray.first_sticker()} isn't in any class")
      }

      listed.push(run)
    }
  }

  listed
}
