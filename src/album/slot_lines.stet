// Reads the lines that say what a pack's slots hold.
import ../slots { Choice, Slot, Weight }
import ./lines { Line, file_mistake }

// The work grows with the square of a pack's size, so a larger one would never be finished.
const most_slots = 1_000_000

// Give `album_size` if a pack has no duplicates, and so can't be larger than that.
pub fn parse_slots(lines: [Line], names: [Text], album_size: Int?) -> List<Slot> {
  var slots = List<Slot>()
  for line in lines {
    :slots(digits) = line.heading else continue
    how_many =
      digits.to_int() else fail line.mistake("expected a number of slots, as in \"slots 4:\"")
    if how_many < 1 { fail line.mistake("the number of slots has to be 1 or more") }
    if how_many > most_slots - slots.size { fail line.mistake("too many slots to work out") }
    if album_size is some(most) and slots.size + how_many > most {
      fail line.mistake("a pack with no duplicates can't have more stickers than the album")
    }

    slots.grow_by(how_many, parse_slot(line, names))
  }

  if slots.is_empty() {
    fail file_mistake("there's no line such as \"slots 5: common\"")
  }

  slots
}

fn parse_slot(line: Line, names: [Text]) -> Slot {
  parts = line.value.split(',').list()
  var choices = List<Choice>()
  for part in parts {
    (name, weight) = match part.words().list() {
      [only] if parts.size == 1 => (only, Weight(1))
      [first, digits] => (first, parse_weight(line, digits))
      else =>
        fail line.mistake("expected a class, or classes with weights, as in \"common 9, foil 1\"")
    }

    class =
      names.find_where(known => known == name) else fail line.mistake("unknown class \"{name}\"")
    if choices.any(choice => choice.class == class) {
      fail line.mistake("class {name} is given twice")
    }

    choices.push(Choice { class, weight })
  }

  Slot { choices }
}

fn parse_weight(line: Line, digits: Str) -> Weight {
  if digits.to_int() is some(number) and Weight.of(number) is some(weight) { return weight }
  fail line.mistake("\"{digits}\" isn't a weight, which is a whole number from 1 up")
}
