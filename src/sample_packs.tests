// Simple packs for the tests to use.
import ./pack { Pack }
import ./slots { Choice, Slot }
import ./stock { Stock }

// Returns a slot that always holds this class.
pub fn only(class: Size) -> Slot { Slot { choices: [Choice { class, weight: 1 }] } }

// Returns packs of stickers that are all of one class.
pub fn plain_pack(stickers: Size, per_pack: Size, no_duplicates: Bool) -> Pack {
  Pack(Stock { sizes: [stickers], no_duplicates }, List.filled(per_pack, only(0))) catch _ {
    panic("the pack is no larger than the album")
  }
}

// Returns packs that hold one sticker of each class.
pub fn one_of_each(sizes: [Size]) -> Pack {
  places = List.filled_by(sizes.size, class => only(class))
  Pack(Stock { sizes, no_duplicates: false }, places) catch _ { panic("each class has a sticker") }
}
