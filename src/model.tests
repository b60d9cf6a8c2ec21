// A slow and obvious version of the program's rules, for the tests to compare it with. It reads
// numbers out of bytes, where the program writes bytes and looks for them.
import ./encodings { Encoding }

// Returns the integer that the bytes store, or none if they aren't valid in this encoding.
pub fn decode(encoding: Encoding, stored: [u8]) -> i128? {
  bytes = if encoding.order == :little { stored.reversed() } else { copy stored }
  var number: i128 = 0
  match encoding.kind {
    :unsigned => for byte in bytes { number = number * 256 + byte }
    :signed => {
      if bytes[0] >= 128 { number = -1 }
      for byte in bytes { number = number * 256 + byte }
    }
    :bcd => for byte in bytes {
      if byte / 16 > 9 or byte % 16 > 9 { return none }
      number = number * 100 + byte / 16 * 10 + byte % 16
    }
    :zero_padded | :space_padded => {
      text = try bytes.utf8()
      parsed = try text.trim_start().to_int()
      zeros = "0".repeat(bytes.size - "{parsed}".size)
      padded = if encoding.kind == :space_padded {
        "{parsed}".pad_start(bytes.size)
      } else if parsed < 0 {
        "-{zeros}{-parsed}"
      } else {
        "{zeros}{parsed}"
      }

      if text != padded { return none }
      number = parsed
    }
  }

  number
}
