// Reads the file that describes an album. README.md has its format.
//
// In album/, lines splits up the file, a module reads each kind of line, and counts counts the
// stickers that they list. This module puts those together, in the order that mistakes are found.
import ./advice { Limit, Prices }
import ./album/counts { count, count_class }
import ./album/lines { Mistake, file_mistake, parse_lines }
import ./album/setting_lines { line_for, parse_limit, parse_price, parse_yes_or_no }
import ./album/slot_lines { parse_slots }
import ./album/sticker_lines { Classes, name_classes, parse_classes, parse_listed }
import ./pack { Pack }
import ./stickers { Run }
import ./stock { Stock }

// From these on, the report may take long enough to look like a hang.
const many_classes = 6
const many_slots = 20

// Each list has an item for each class. A sticker is on the way if it's ordered and not yet owned.
pub data Album {
  names: List<Text>,
  owned: List<Int>,
  on_the_way: List<Int>,
  missing: List<Int>,
  has_ordered: Bool,
  pack: Pack,
  prices: Prices,  // Its limit is what's left of the publisher's.
}

pub fn parse(text: Str) -> Album {
  // A class's size is the number of its stickers, and the missing ones are those that are neither
  // owned nor ordered.
  // - Reading the runs of stickers from the text is only tested.
  claim if succeeds
      and parse_lines(text) returns lines
      and parse_classes(lines) returns classes
      and parse_listed(:owned, lines, classes) returns owned
      and parse_listed(:ordered, lines, classes) returns ordered {
    result.names == classes.keys()
      and result.pack.stock.sizes.size == classes.size
      and result.owned.size == classes.size
      and result.on_the_way.size == classes.size
      and result.missing.size == classes.size
      and every class, entry in classes.entry_list() {
        result.pack.stock.sizes[class] == entry.value.sum(run => run.last - run.first + 1)
          and result.owned[class] == entry.value.sum(run => run.count_inside(owned, []))
          and result.on_the_way[class] == entry.value.sum(run => run.count_inside(ordered, owned))
          and result.missing[class] == entry.value.sum(run => run.count_outside(owned + ordered))
      }
  }

  // Every sticker that's been ordered uses up one of the publisher's limit, even once it's owned.
  claim if succeeds
      and parse_lines(text) returns lines
      and parse_classes(lines) returns classes
      and parse_listed(:ordered, lines, classes) returns ordered
      and line_for(:order_limit, lines) returns line
      and parse_limit(line) returns limit {
    every more: Int {
      if more > 0 {
        (more <= result.prices.limit) == (count_listed(classes, ordered) + more <= limit)
      }
    }
  }

  // No sticker is counted twice, or left out.
  claim if succeeds {
    every class, size in result.pack.stock.sizes {
      result.owned[class] + result.on_the_way[class] + result.missing[class] == size
    }
  }

  // No count of missing stickers is negative, or more than its class has.
  claim if succeeds { result.pack.stock.could_miss(result.missing, []) }

  // An album of more than eight classes is refused, before any of its odds are worked out.
  claim if succeeds { result.names.size <= 8 }
  claim before Pack.new(drawn_from, _) { drawn_from.sizes.size <= 8 }

  lines = parse_lines(text)
  classes = parse_classes(lines)
  names = classes.keys()
  stock = Stock {
    sizes: classes.map((_, runs) => Size(count(runs))),
    no_duplicates: not parse_yes_or_no(line_for(:duplicates, lines)),
  }

  slots = parse_slots(lines, names, if stock.no_duplicates { stock.sizes.sum() } else { none })
  pack = Pack(stock, slots) catch flaw { fail explain(flaw, names, stock) }
  owned = parse_listed(:owned, lines, classes)
  ordered = parse_listed(:ordered, lines, classes)
  counts = classes.map((_, runs) => count_class(runs, owned, ordered))
  prices = Prices {
    pack: parse_price(line_for(:pack_price, lines)),
    single: parse_price(line_for(:single_price, lines)),
    limit: limit_left(
      parse_limit(line_for(:order_limit, lines)),
      counts.sum(class => class.ordered),
    ),
  }

  Album {
    names,
    owned: counts.map(class => class.owned),
    on_the_way: counts.map(class => class.on_the_way),
    missing: counts.map(class => class.missing),
    has_ordered: not ordered.is_empty(),
    pack,
    prices,
  }
}

// Whether the album has many classes, or large packs that mix them. `parse` can itself take long,
// so this reads just the classes' names and the slots, and leaves any mistake for it to point out.
pub fn may_take_long(text: Str) -> Bool {
  lines = parse_lines(text) catch _ { return false }
  names = name_classes(lines).keys() catch _ { return false }
  slots = parse_slots(lines, names, none) catch _ { return false }
  is_mixed = slots.any(slot => slot.choices.size > 1)
  names.size >= many_classes or (slots.size >= many_slots and is_mixed)
}

// More than the limit may have been ordered, if the publisher has lowered it since.
fn limit_left(limit: Limit, ordered: Int) -> Limit {
  if ordered < limit { limit - ordered } else { 0 }
}

spec fn count_listed(classes: Classes, listed: [Run]) -> Int {
  classes.entry_list().sum(entry => entry.value.sum(run => run.count_inside(listed, [])))
}

fn explain(flaw: pack.Flaw, names: [Text], stock: Stock) -> Mistake {
  file_mistake(match flaw {
    :never_drawn(class) => "no slot can hold class {names[class]}"
    :too_few(class) => "class {names[class]} has fewer stickers than slots that can hold it, but a pack has no duplicates, so name it in at most {stock.sizes[class]} of the slots"
  })
}
