// The states that an album may be in, with their chances. moves.stet says what a strip is.
import math
import ./memory

// A state or a move that's less likely than this can always be left out. It would take a hundred
// billion of them to change a chance by a billionth.
pub const negligible = 1e-20

// The states of one strip that lack `from..to` of the long class. Their chances start `at` there.
pub data Span { number: Int, from: Int, to: Int, at: Int }

// The spans go from the highest number down. States that are less likely than the `cutoff` may be
// left out, both here and in the cases that these lead to.
pub type Cases { pub readonly cutoff: F64, pub readonly spans: List<Span>, chances: List<F64> }

pub fn Cases.new(cutoff: F64) -> Cases { Cases { cutoff, spans: [], chances: [] } }

pub fn Cases.chances_in(self, span: Span) -> [F64] {
  @chances[span.at..span.at + span.to - span.from]
}

pub fn Cases.total(self) -> F64 { math.sum(@chances) }

// Adds a strip that's lower than the others, with the chances of its states from `from` upward.
// Those at either end are left out if they're less likely than the `cutoff`.
pub inline fn Cases.push(edit self, number: Int, from: Int, chances: [F64]) {
  first = chances.find_where(chance => chance >= @cutoff) else return
  last = chances.find_last_where(chance => chance >= @cutoff) else panic("there's a first")

  // How many states are worth following isn't known ahead, so memory is asked for as they grow. The
  // lists may be about to move to ones of twice the size.
  if (@chances.size + chances.size) / batch > @chances.size / batch {
    memory.check_room(2.0 * @count_bytes())
  }

  @spans.push(Span { number, from: from + first, to: from + last + 1, at: @chances.size })
  @chances.extend(chances[first..last + 1])
}

const batch = 4096

// Returns these chances plus `weight` times the others.
pub simd fn Cases.plus(self, others: Cases, weight: F64) -> Cases {
  var sum = Cases(@cutoff), next = 0, strip = List<F64>()
  for other in others.spans {
    var own = Span { ..other, to: other.from, at: 0 }
    while @spans.get(next) is some(span) and span.number >= other.number {
      if span.number == other.number {
        own = span
      } else {
        sum.push(span.number, span.from, @chances_in(span))
      }

      next += 1
    }

    from = min(own.from, other.from)
    strip.clear()
    strip.grow_by(max(own.to, other.to) - from, 0.0)
    strip[own.from - from..own.to - from].copy_from(@chances_in(own))
    edit shared = strip[other.from - from..other.to - from]
    for at, chance in others.chances_in(other) { shared[at] += chance * weight }
    sum.push(other.number, from, strip)
  }

  for span in @spans[next..] { sum.push(span.number, span.from, @chances_in(span)) }
  sum
}

pub fn Cases.count_bytes(self) -> F64 { 32.0 * F64(@spans.size) + 8.0 * F64(@chances.size) }
