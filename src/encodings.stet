// The ways in which an integer can be stored as bytes. Each stores an integer in at most one way,
// so a search can encode the value that it knows, and look for those bytes.

pub const max_size = 10

pub type Width = Int where 1 <= it <= max_size

pub table Kind | title: Str {
  unsigned     | "unsigned"
  signed       | "signed"
  bcd          | "BCD"
  zero_padded  | "zero-padded text"
  space_padded | "space-padded text"
}

// A single byte has no order, and text has only one.
pub table Order | title: Str {
  fixed         | "-"
  little        | "little-endian"
  big           | "big-endian"
}

pub data Encoding { kind: Kind, size: Width, order: Order }

pub const all: List<Encoding> = list_all()

fn list_all() -> List<Encoding> {
  var list = List<Encoding>()
  for size in 1..=max_size {
    orders: List<Order> = if size == 1 { [:fixed] } else { [:little, :big] }
    for order in orders {
      if size <= 4 or size == 8 {
        list.push(Encoding { kind: :unsigned, size, order })
        list.push(Encoding { kind: :signed, size, order })
      }

      if size <= 5 { list.push(Encoding { kind: :bcd, size, order }) }
    }

    list.push(Encoding { kind: :zero_padded, size, order: :fixed })

    // One character has no room for padding.
    if size > 1 {
      list.push(Encoding { kind: :space_padded, size, order: :fixed })
    }
  }

  list
}

fn powers_of(base: i128) -> List<i128> {
  var powers: List<i128> = [1]
  for exponent in 0..max_size { powers.push(powers[exponent] * base) }
  powers
}

const powers_of_10: List<i128> = powers_of(10)
const powers_of_100: List<i128> = powers_of(100)
const powers_of_256: List<i128> = powers_of(256)

pub fn Encoding.lowest(self) -> i128 {
  match @kind {
    :unsigned | :bcd => 0
    :signed => -powers_of_256[@size] / 2
    :zero_padded | :space_padded => 1 - powers_of_10[@size - 1]  // The minus sign takes a place.
  }
}

pub fn Encoding.highest(self) -> i128 {
  match @kind {
    :unsigned => powers_of_256[@size] - 1
    :signed => powers_of_256[@size] / 2 - 1
    :bcd => powers_of_100[@size] - 1
    :zero_padded | :space_padded => powers_of_10[@size] - 1
  }
}

// An integer's bytes come first, and the rest are unused.
pub type Pattern = [u8; max_size]

// Returns the bytes that store `number`, or none if it's out of this encoding's range.
pub fn Encoding.encode(self, number: i128) -> Pattern? {
  claim never panics
  claim terminates

  if number < @lowest() or number > @highest() { return none }

  // This is filled from the least significant end.
  var bytes = [u8(0); max_size]
  match @kind {
    :unsigned | :signed => for at in 0..@size { bytes[at] = u8.wrap(number >> (8 * at)) }
    :bcd => put_bcd(number, edit bytes[..@size])
    :zero_padded => put_text(number, '0', edit bytes[..@size])
    :space_padded => put_text(number, ' ', edit bytes[..@size])
  }

  if @order != :little { bytes[..@size].reverse() }
  bytes
}

fn put_bcd(number: i128, edit bytes: [u8]) {
  var rest = number
  for edit byte in bytes {
    pair = Int(rest % 100)
    byte = u8(pair / 10 * 16 + pair % 10)
    rest /= 100
  }
}

// Writes the characters of "-007" or "  -7", last one first.
fn put_text(number: i128, padding: u8, edit bytes: [u8]) {
  var rest = number.abs(), needs_sign = number < 0
  for at in 0..bytes.size {
    if at == 0 or rest > 0 {
      bytes[at] = '0' + u8(rest % 10)
      rest /= 10
    } else if needs_sign and (padding == ' ' or at == bytes.size - 1) {
      bytes[at] = '-'
      needs_sign = false
    } else {
      bytes[at] = padding
    }
  }
}
