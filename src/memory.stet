// Asks ahead for memory, so that an album that's too large is refused with a message.
import runtime

pub data OutOfMemory {}

// Fails unless so many more bytes would fit in memory.
pub fn check_room(bytes: F64) {
  size = bytes.to_int(0, Size.max_items()) else fail OutOfMemory {}
  if runtime.reserve(size) is none { fail OutOfMemory {} }
}
