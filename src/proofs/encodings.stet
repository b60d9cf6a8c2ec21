// Shows that each encoding has one spelling for each number in its range, and none for any other.
part of encodings

// The bytes that the encoder writes for a number that's in range.
spec fn spelling(encoding: Encoding, number: Int) -> [u8] {
  bytes = match encoding.kind {
    :unsigned | :signed => binary_bytes(number, encoding.size)
    :bcd => bcd_bytes(number, encoding.size)
    :zero_padded => text_bytes(number, '0', encoding.size)
    :space_padded => text_bytes(number, ' ', encoding.size)
  }

  if encoding.order == :little { bytes.reversed() } else { bytes }
}

proof fn has_one_spelling(encoding: Encoding, bytes: [u8], number: Int) {
  claim encoding.stores(bytes, number)
    == (encoding.lowest() <= number <= encoding.highest() and bytes == spelling(encoding, number))

  size = encoding.size
  ordered = if encoding.order == :little { bytes.reversed() } else { bytes }
  tables_hold_powers(size)
  tables_hold_powers(size - 1)
  unsigned_spelling(ordered, number)
  if ordered.size > 0 { signed_spelling(ordered, number) }
  bcd_spelling(ordered, number)
  text_fits(number, '0', size)
  text_fits(number, ' ', size)
}

pub proof fn stores_just_its_range(encoding: Encoding, number: Int) {
  claim encoding.can_store(number) == (encoding.lowest() <= number <= encoding.highest())

  has_one_spelling(encoding, spelling(encoding, number), number)
}

pub proof fn is_one_to_one(encoding: Encoding, a: [u8], x: Int, b: [u8], y: Int) {
  require encoding.stores(a, x), encoding.stores(b, y)
  claim (a == b) == (x == y)

  has_one_spelling(encoding, a, x)
  has_one_spelling(encoding, b, y)

  // Padded text can be read back, so it stands for only one number.
  int_reads_back(x, encoding.size)
  int_reads_back(y, encoding.size)
}

proof fn tables_hold_powers(n: Int) {
  require 0 <= n <= max_size
  claim powers_of_10[n] == pow10(n)
  claim powers_of_100[n] == pow100(n)
  claim powers_of_256[n] == pow256(n)
}

spec fn binary_bytes(number: Int, size: Int) -> [u8] {
  claim result.size == max(size, 0)

  if size <= 0 { return [] }
  binary_bytes(number.floor_div(256), size - 1) + [u8(number.floor_mod(256))]
}

proof fn unsigned_spelling(bytes: [u8], number: Int) {
  claim (number == big_endian(bytes))
    == (0 <= number < pow256(bytes.size) and bytes == binary_bytes(number, bytes.size))

  if bytes.size > 0 {
    unsigned_spelling(bytes[..bytes.size - 1], number.floor_div(256))
  }
}

proof fn signed_spelling(bytes: [u8], number: Int) {
  require bytes.size > 0
  claim (number == twos_complement(bytes))
    == (-pow256(bytes.size) <= 2 * number < pow256(bytes.size)
      and bytes == binary_bytes(number, bytes.size))

  if bytes.size > 1 {
    signed_spelling(bytes[..bytes.size - 1], number.floor_div(256))
  }
}

spec fn pow100(n: Int) -> Int {
  claim result > 0

  if n <= 0 { 1 } else { 100 * pow100(n - 1) }
}

spec fn bcd_bytes(number: Int, size: Int) -> [u8] {
  claim result.size == max(size, 0)

  if size <= 0 { return [] }
  pair = number.floor_mod(100)
  bcd_bytes(number.floor_div(100), size - 1) + [u8(pair / 10 * 16 + pair % 10)]
}

proof fn bcd_spelling(bytes: [u8], number: Int) {
  claim (is_bcd(bytes) and number == bcd_value(bytes))
    == (0 <= number < pow100(bytes.size) and bytes == bcd_bytes(number, bytes.size))

  if bytes.size > 0 { bcd_spelling(bytes[..bytes.size - 1], number.floor_div(100)) }
}

// This is longer than `size` if the number doesn't fit.
spec fn text_bytes(number: Int, padding: u8, size: Int) -> [u8] {
  padded(decimal(number.abs()), number < 0, padding, size)
}

spec fn padded(digits: [u8], has_sign: Bool, padding: u8, size: Int) -> [u8] {
  sign: [u8] = if has_sign { ['-'] } else { [] }
  filler = repeated_byte(padding, size - sign.size - digits.size)
  if padding == ' ' { filler + sign + digits } else { sign + filler + digits }
}

proof fn text_fits(number: Int, padding: u8, size: Int) {
  require size > 0
  claim (text_bytes(number, padding, size).size == size)
    == (-pow10(size - 1) < number < pow10(size))

  digits_fit(number.abs(), size)
  if size > 1 { digits_fit(number.abs(), size - 1) }
}

proof fn digits_fit(number: Int, size: Int) {
  require number >= 0, size > 0
  decreases size
  claim (decimal(number).size <= size) == (number < pow10(size))

  if size > 1 { digits_fit(number / 10, size - 1) }
}
