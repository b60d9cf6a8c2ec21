// The ways in which a stored integer can stand for what a screen shows.
import ./encodings { Encoding }
import ./numbers { Scale, Value }

// What a screen showed. A word has no number, and only a choice from a menu has a position.
pub data Reading { number: Value? = none, position: Size? = none }

// For a setting that has no menu.
pub fn Reading.as_number(self) -> Value { @number else panic("only a menu has words") }

// Whether no mapping could store the same integer for both.
pub fn Reading.differs_from(self, other: Reading) -> Bool {
  (@number is none or @number != other.number)
    and (@position is none or @position != other.position)
}

// What's stored for a menu's first choice.
pub type Origin = Int where 0 <= it <= 1

// The device stores either the number over a scale, or the choice's position.
pub type Mapping = scaled(Scale) | counted(Origin)

// A way of storing a value, wherever it is in the file.
pub data Form { encoding: Encoding, mapping: Mapping }

// Whether the screen shows just this when the integer is stored.
pub spec fn Mapping.shows(self, stored: i128, reading: Reading) -> Bool {
  match self {
    :scaled(scale) => reading.number is some(number) and scale.shows(stored, number)
    :counted(origin) => reading.position is some(position) and stored - origin == position
  }
}

pub spec fn Form.can_store(self, reading: Reading) -> Bool {
  any stored: i128 {
    @mapping.shows(stored, reading) and @encoding.can_store(stored)
  }
}

// Returns the integer that's stored when the screen shows this, or none if no integer gives it.
pub fn Mapping.stored_for(self, reading: Reading) -> i128? {
  claim if result is some(stored) { @shows(stored, reading) }
  claim every stored: i128 {
    if @shows(stored, reading) { result == stored }
  }

  match self {
    :scaled(scale) => scale.stored_for(try reading.number)
    :counted(origin) => i128(origin) + try reading.position
  }
}

pub Mapping is Shown {
  fn text(self) -> Text {
    match self {
      :scaled(scale) => "{scale}"
      :counted(origin) => "from {origin}"
    }
  }
}
