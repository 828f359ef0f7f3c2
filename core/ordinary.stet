// Finds the names that need no tidying. A corpus has millions, so this looks at each byte only
// once, and saves decoding and copying them.

import ./spacing { looks_single_spaced, may_be_odd_space, spaced_bytes }
import ./visible { may_begin_invisible, visible_bytes }

fn may_need_tidying(previous: u8, byte: u8) -> Bool {
  may_begin_invisible(byte) or may_be_odd_space(previous, byte)
}

// Says of each byte whether `may_need_tidying` is ever true of it, whatever comes before. For most
// bytes it isn't, and looking that up is quicker than asking.
const is_suspect: List<Bool> = List.filled_by(256, byte => {
  List.filled_by(256, previous => may_need_tidying(u8(previous), u8(byte))).has(true)
})

pub fn is_ordinary(text: Str) -> Bool {
  claim if result {
    visible_bytes(text) == text.bytes and spaced_bytes(text, false) == text.bytes
  }

  var previous: u8 = 0
  for at, byte in text.bytes {
    invariant previous == if at == 0 { 0 } else { text.bytes[at - 1] }
    invariant looks_single_spaced(text.bytes[..at])
    invariant every done in text.bytes[..at] { not may_begin_invisible(done) }

    if is_suspect[byte] and may_need_tidying(previous, byte) { return false }
    previous = byte
  }

  true
}
