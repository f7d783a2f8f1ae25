// The modules in this folder follow an album's chances from state to state, in floating point.
//
// A *state* is the number missing in each class. The album's *long* class is the one that lacks the
// most, and a *strip* is all the states that differ only in that class. Within a strip, a state
// goes by its *count*, which is the number that the long class lacks. A strip's chances lie side by
// side, so they can be worked on several at a time.
//
// Each module builds on those before it:
// - moves has the odds of where one pack leads from a strip.
// - sweep holds the strips that are being worked on, and passes their chances on by those moves.
// - cases keeps the states that the album may be in, between one pack and the next.
// - opener takes the cases through one pack, by a sweep.
// - spread takes them through any number of packs, by an opener.
//
// forecast.stet needs only averages, and not what happens at each pack. So it uses just moves and
// sweep, and visits each strip once. A budget needs the chances after each number of packs. So it
// uses spread and opener, which sweep over the strips again for each pack that's opened.

// Says which strip is meant. Strips are numbered like the readings of an odometer, whose wheels are
// the classes other than the long one. So a pack never leads to a higher number, and the complete
// album is in strip 0.
pub type StripNumber = Int

// A strip with its chances, while it's being worked on. There's a chance for each count, and
// they're zero outside `from..to`.
pub data Strip { number: StripNumber = 0, from: Int = 0, to: Int = 0, chances: List<F64> = [] }

// A state or a move that's less likely than this can always be left out. It would take a hundred
// billion of them to change a chance by a billionth.
pub const negligible = 1e-20
