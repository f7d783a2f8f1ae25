// The states that an album may be in, with their chances.
//
// There may be millions. So no `Strip` is kept here, with its room for every count, but only each
// strip's likely chances, packed into one list.
import math
import ../memory
import ./strips { StripNumber }

// The entries go from the highest number down. States that are less likely than the `cutoff` may be
// left out, both here and in the cases that these lead to.
pub type Cases { pub readonly cutoff: F64, entries: List<Entry>, chances: List<F64> }

// Says that one strip's chances for the counts `from..to` start `at` this position in the list.
data Entry { number: StripNumber, from: Int, to: Int, at: Int }

pub fn Cases.new(cutoff: F64) -> Cases { Cases { cutoff, entries: [], chances: [] } }

pub fn Cases.is_empty(self) -> Bool { @entries.is_empty() }

// Visits the strips from the highest down, and gives each one's number, first count and chances, as
// `push` takes them.
pub inline fn Cases.each_strip<E>(self, visit: fn(StripNumber, Int, [F64]) fails E) {
  for entry in @entries { visit(entry.number, entry.from, @chances_in(entry)) }
}

fn Cases.chances_in(self, entry: Entry) -> [F64] {
  @chances[entry.at..entry.at + entry.to - entry.from]
}

pub fn Cases.total(self) -> F64 { math.sum(@chances) }

// Adds a strip that's lower than the others, with the chances of its states from `from` upward.
// Those at either end are left out if they're less likely than the `cutoff`.
pub inline fn Cases.push(edit self, number: StripNumber, from: Int, chances: [F64]) {
  first = chances.find_where(chance => chance >= @cutoff) else return
  last = chances.find_last_where(chance => chance >= @cutoff) else panic("there's a first")

  // How many states are worth following isn't known ahead, so memory is asked for as they grow. The
  // lists may be about to move to ones of twice the size.
  if (@chances.size + chances.size) / batch > @chances.size / batch {
    memory.check_room(2.0 * @count_bytes())
  }

  @entries.push(Entry { number, from: from + first, to: from + last + 1, at: @chances.size })
  @chances.extend(chances[first..last + 1])
}

const batch = 4096

// Returns these chances plus `weight` times the others.
pub simd fn Cases.plus(self, others: Cases, weight: F64) -> Cases {
  var sum = Cases(@cutoff), next = 0, merged = List<F64>()
  for other in others.entries {
    var own = Entry { ..other, to: other.from, at: 0 }
    while @entries.get(next) is some(entry) and entry.number >= other.number {
      if entry.number == other.number {
        own = entry
      } else {
        sum.push(entry.number, entry.from, @chances_in(entry))
      }

      next += 1
    }

    from = min(own.from, other.from)
    merged.clear()
    merged.grow_by(max(own.to, other.to) - from, 0.0)
    merged[own.from - from..own.to - from].copy_from(@chances_in(own))
    edit shared = merged[other.from - from..other.to - from]
    for at, chance in others.chances_in(other) { shared[at] += chance * weight }
    sum.push(other.number, from, merged)
  }

  for entry in @entries[next..] { sum.push(entry.number, entry.from, @chances_in(entry)) }
  sum
}

pub fn Cases.count_bytes(self) -> F64 { 32.0 * F64(@entries.size) + 8.0 * F64(@chances.size) }
