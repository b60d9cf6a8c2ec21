// The ways in which an integer can be stored as bytes. Each stores an integer in at most one way,
// so a search can encode the value that it knows, and look for those bytes.
part proofs/encodings

pub const max_size = 10

pub type Width = Int where 1 <= it <= max_size

pub table Kind | title: Str {
  unsigned     | "unsigned"
  signed       | "signed"
  bcd          | "BCD"
  zero_padded  | "zero-padded text"
  space_padded | "space-padded text"
}

// A single byte has no order, and text has only one.
pub table Order | title: Str {
  fixed         | "-"
  little        | "little-endian"
  big           | "big-endian"
}

pub data Encoding { kind: Kind, size: Width, order: Order }

// Whether these bytes store this number. It's what the README's table means, and shares nothing
// with the encoder.
pub spec fn Encoding.stores(self, bytes: [u8], number: Int) -> Bool {
  if bytes.size != @size { return false }
  ordered = if @order == :little { bytes.reversed() } else { bytes }
  match @kind {
    :unsigned => number == big_endian(ordered)
    :signed => number == twos_complement(ordered)
    :bcd => is_bcd(ordered) and number == bcd_value(ordered)
    :zero_padded => ordered == zero_padded(number, @size)
    :space_padded =>
      ordered == repeated_byte(' ', @size - signed_decimal(number).size) + signed_decimal(number)
  }
}

pub spec fn Encoding.can_store(self, number: Int) -> Bool {
  any bytes: List<u8> { @stores(bytes, number) }
}

spec fn twos_complement(bytes: [u8]) -> Int {
  big_endian(bytes) - if bytes.size > 0 and bytes[0] >= 0x80 { pow256(bytes.size) } else { 0 }
}

spec fn is_bcd(bytes: [u8]) -> Bool {
  every byte in bytes { byte / 16 <= 9 and byte % 16 <= 9 }
}

spec fn bcd_value(bytes: [u8]) -> Int {
  last = bytes.last() else return 0
  bcd_value(bytes[..bytes.size - 1]) * 100 + last / 16 * 10 + last % 16
}

pub const all: List<Encoding> = list_all()

fn list_all() -> List<Encoding> {
  var list = List<Encoding>()
  for size in 1..=max_size {
    orders: List<Order> = if size == 1 { [:fixed] } else { [:little, :big] }
    for order in orders {
      if size <= 4 or size == 8 {
        list.push(Encoding { kind: :unsigned, size, order })
        list.push(Encoding { kind: :signed, size, order })
      }

      if size <= 5 { list.push(Encoding { kind: :bcd, size, order }) }
    }

    list.push(Encoding { kind: :zero_padded, size, order: :fixed })

    // One character has no room for padding.
    if size > 1 {
      list.push(Encoding { kind: :space_padded, size, order: :fixed })
    }
  }

  list
}

fn powers_of(base: i128) -> List<i128> {
  var powers: List<i128> = [1]
  for exponent in 0..max_size { powers.push(powers[exponent] * base) }
  powers
}

const powers_of_10: List<i128> = powers_of(10)
const powers_of_100: List<i128> = powers_of(100)
const powers_of_256: List<i128> = powers_of(256)

pub fn Encoding.lowest(self) -> i128 {
  match @kind {
    :unsigned | :bcd => 0
    :signed => -powers_of_256[@size] / 2
    :zero_padded | :space_padded => 1 - powers_of_10[@size - 1]  // The minus sign takes a place.
  }
}

pub fn Encoding.highest(self) -> i128 {
  match @kind {
    :unsigned => powers_of_256[@size] - 1
    :signed => powers_of_256[@size] / 2 - 1
    :bcd => powers_of_100[@size] - 1
    :zero_padded | :space_padded => powers_of_10[@size] - 1
  }
}

// An integer's bytes come first, and the rest are unused.
pub type Pattern = [u8; max_size]

// Returns the bytes that store `number`, or none if it's out of this encoding's range.
pub fn Encoding.encode(self, number: i128) -> Pattern? {
  claim never panics
  claim terminates

  claim if result is some(pattern) { @stores(pattern[..@size], number) } by {
    has_one_spelling(self, spelling(self, number), number)
  }

  // No other bytes store the number, so a search for these misses nothing.
  claim every bytes: List<u8> {
    if @stores(bytes, number) { result is some(pattern) and pattern[..@size] == bytes }
  } by {
    has_one_spelling(self, bytes, number)
  }

  if number < @lowest() or number > @highest() { return none }

  var bytes = [u8(0); max_size]
  match @kind {
    :unsigned | :signed => put_binary(number, edit bytes[..@size])
    :bcd => put_bcd(number, edit bytes[..@size])
    :zero_padded => put_text(number, '0', edit bytes[..@size])
    :space_padded => put_text(number, ' ', edit bytes[..@size])
  }

  if @order == :little { bytes[..@size].reverse() }
  prove bytes[..@size] == spelling(self, number)
  bytes
}

fn put_binary(number: i128, edit bytes: [u8]) {
  claim bytes == binary_bytes(number, bytes.size)

  var rest = number
  for at in reverse 0..bytes.size {
    invariant binary_bytes(number, bytes.size) == binary_bytes(rest, at) + bytes[at..]

    bytes[at] = u8.wrap(rest)
    rest >>= 8
  }
}

fn put_bcd(number: i128, edit bytes: [u8]) {
  require number >= 0
  claim bytes == bcd_bytes(number, bytes.size)

  var rest = number
  for at in reverse 0..bytes.size {
    invariant rest >= 0 and bcd_bytes(number, bytes.size) == bcd_bytes(rest, at) + bytes[at..]

    pair = Int(rest % 100)
    bytes[at] = u8(pair / 10 * 16 + pair % 10)
    rest /= 100
  }
}

// Writes the characters of "-007" or "  -7", last one first.
fn put_text(number: i128, padding: u8, edit bytes: [u8]) {
  proved require text_bytes(number, padding, bytes.size).size == bytes.size
  claim bytes == text_bytes(number, padding, bytes.size)

  var rest = number.abs(), needs_sign = number < 0
  for at in reverse 0..bytes.size {
    invariant text_bytes(number, padding, bytes.size)
      == padded(
        if at == bytes.size or rest > 0 { decimal(rest) } else { [] },
        needs_sign,
        padding,
        at,
      ) + bytes[at..]

    if at == bytes.size - 1 or rest > 0 {
      bytes[at] = '0' + u8(rest % 10)
      rest /= 10
    } else if needs_sign and (padding == ' ' or at == 0) {
      bytes[at] = '-'
      needs_sign = false
    } else {
      bytes[at] = padding
    }
  }
}
