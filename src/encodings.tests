import codec
import ./model

fn hex_of(kind: Kind, size: Width, order: Order, number: i128) -> Text {
  bytes = Encoding { kind, size, order }.encode(number) else return "out of range"
  codec.hex(bytes[..size])
}

test hex_of {
  :unsigned, 2, :little, 0x1234             => "3412"
  :unsigned, 3, :big, 0x123456              => "123456"
  :unsigned, 8, :big, 0xffff_ffff_ffff_ffff => "ffffffffffffffff"
  :unsigned, 1, :fixed, 256                 => "out of range"
  :unsigned, 1, :fixed, -1                  => "out of range"
  :signed, 1, :fixed, -128                  => "80"
  :signed, 1, :fixed, 128                   => "out of range"
  :signed, 3, :little, -2                   => "feffff"
  :bcd, 4, :big, 14_652_500                 => "14652500"
  :bcd, 4, :little, 14_652_500              => "00256514"
  :bcd, 1, :fixed, 100                      => "out of range"
  :zero_padded, 4, :fixed, -7               => "2d303037"
  :space_padded, 4, :fixed, -7              => "20202d37"
  :space_padded, 2, :fixed, 0               => "2030"
  :space_padded, 2, :fixed, -10             => "out of range"
}

test "no encoding is listed twice" { expect all.size == 46 and Set.of(all).size == 46 }

test "the encodings are those that the README lists" {
  (kind, size, order) = (each(Kind.all), each(1..=max_size), each(Order.all))
  has_usual_order = (order == :fixed) == (size == 1)
  is_listed = match kind {
    :unsigned | :signed => has_usual_order and size is 1..=4 | 8
    :bcd => has_usual_order and size <= 5
    :zero_padded => order == :fixed
    :space_padded => order == :fixed and size >= 2
  }

  expect all.has(Encoding { kind, size, order }) == is_listed
}

test "an integer's bytes read back as that integer" (number: Int, shift: u8) {
  for encoding in all {
    for n in [i128(number >> (shift % 64)), encoding.lowest(), encoding.highest()] {
      if encoding.encode(n) is some(bytes) {
        expect model.decode(encoding, bytes[..encoding.size]) == n
      } else {
        expect n < encoding.lowest() or n > encoding.highest()
      }
    }
  }
}

// Otherwise the search would miss a field that holds these bytes.
fn expect_only_spelling(encoding: Encoding, bytes: [u8]) {
  if model.decode(encoding, bytes) is some(number) {
    expect encoding.encode(number) is some(encoded) and encoded[..bytes.size] == bytes
  }
}

test "every valid pair of bytes is the one that its integer is encoded as" {
  for encoding in all.filter(each => each.size <= 2) {
    for pair in 0..1 << (8 * encoding.size) {
      expect_only_spelling(encoding, u16(pair).le_bytes()[..encoding.size])
    }
  }
}

test "longer fields have one spelling too" (picks: [u8; max_size]) {
  for alphabet in [copy "0123456789".bytes, copy "  -019".bytes, [0, 0x7f, 0x80, 0x99, 0xff]] {
    bytes = picks.map(pick => alphabet[pick % alphabet.size])
    for encoding in all { expect_only_spelling(encoding, bytes[..encoding.size]) }
  }
}
