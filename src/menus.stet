// What a setting's menu allows, and the ways in which a device could store all of that.
import ./encodings { Encoding }
import ./mappings { Form, Mapping, Reading }
import ./numbers { Scale, Value }

const max_choices = 100_000

// The choices are in the screen's order. There's a word for each, or none if they're numbers.
pub type Menu { pub readonly choices: List<Reading>, words: List<Text> = [] }
  where 2 <= choices.size <= max_choices

pub type BadMenu = malformed | not_rising | misses_end | empty_choice | bad_size | repeats(Text)

pub BadMenu is Shown {
  fn text(self) -> Text {
    match self {
      :malformed => "must be a range such as 5 to 35 by 0.5, or choices such as off|eco|boost"
      :not_rising => "must rise from its first number to its second, by a step above 0"
      :misses_end => "must end exactly on its second number"
      :empty_choice => "has an empty choice"
      :bad_size => "must have 2 to {max_choices.with_commas()} choices"
      :repeats(choice) => "has \"{choice}\" twice"
    }
  }
}

// Reads a range such as "5 to 35 by 0.5", or choices such as "off|eco|boost".
pub fn parse(text: Str) -> Menu fails BadMenu {
  if text.contains("|") {
    return parse_list(text.split('|').map(choice => choice.trim()))
  }

  match text.words().list() {
    [first, "to", last] => parse_range(first, last, "1")
    [first, "to", last, "by", step] => parse_range(first, last, step)
    else => fail BadMenu.malformed
  }
}

fn parse_range(first: Str, last: Str, step: Str) -> Menu {
  (low, high, rise) = (billionths_in(first), billionths_in(last), billionths_in(step))
  if rise <= 0 or high < low { fail BadMenu.not_rising }
  if (high - low) % rise != 0 { fail BadMenu.misses_end }
  size = (high - low) / rise + 1
  check_size(size)
  of_numbers(List.filled_by(Int(size), at => Value { billionths: low + rise * at }))
}

fn billionths_in(text: Str) -> i128 {
  (numbers.parse_value(text) else fail BadMenu.malformed).billionths
}

fn parse_list(texts: [Str]) -> Menu {
  if texts.any(text => text.is_empty()) { fail BadMenu.empty_choice }
  check_size(texts.size)
  values = texts.filter_map(text => numbers.parse_value(text))
  menu = if values.size == texts.size { of_numbers(values) } else { of_words(texts) }

  // A number has one label, however it was written.
  var labels = Set<Text>()
  for choice in menu.choices {
    label = menu.label(choice)
    if labels.has(label) { fail BadMenu.repeats(label) }
    labels.add(label)
  }

  menu
}

fn check_size(size: i128) {
  if not (2 <= size <= max_choices) { fail BadMenu.bad_size }
}

fn of_numbers(values: [Value]) -> Menu {
  Menu { choices: List.filled_by(values.size, at => Reading { number: values[at], position: at }) }
}

fn of_words(words: [Str]) -> Menu {
  Menu {
    choices: List.filled_by(words.size, at => Reading { position: at }),
    words: words.map(word => "{word}"),
  }
}

// Returns the choice that a cell of the notes names, or none if it's outside the menu.
pub fn Menu.find(self, cell: Str) -> Reading? {
  claim if result is some(choice) { @choices.has(choice) }

  if not @words.is_empty() { return @choices[try @words.find_where(word => word == cell)] }
  number = try numbers.parse_value(cell)
  @choices.first_where(choice => choice.number == number)
}

// Returns what the report calls one of this menu's choices.
pub fn Menu.label(self, choice: Reading) -> Text {
  if choice.number is some(number) { return "{number}" }
  @words[choice.position else panic("every choice has a position")]
}

// Whether this form is tried for a setting with this menu.
pub spec fn Menu.admits(self, form: Form, scales: [Scale]) -> Bool {
  @calls_for(form.mapping, scales) and @suits(form)
}

spec fn Menu.calls_for(self, mapping: Mapping, scales: [Scale]) -> Bool {
  match mapping {
    :scaled(scale) => scales.has(scale)
    :counted(_) => every scale in scales { not @is_stored_alike(mapping, :scaled(scale)) }
  }
}

spec fn Menu.suits(self, form: Form) -> Bool {
  encodings.all.has(form.encoding) and every choice in @choices { form.can_store(choice) }
}

spec fn Menu.is_stored_alike(self, a: Mapping, b: Mapping) -> Bool {
  every choice in @choices {
    every stored: i128 { a.shows(stored, choice) == b.shows(stored, choice) }
  }
}

// Returns the forms that are tried for a setting with this menu, in the report's order.
pub fn Menu.forms(self, scales: [Scale]) -> List<Form> {
  claim every form: Form { result.has(form) == @admits(form, scales) }

  @mappings(scales).flat_map(mapping => @forms_with(mapping))
}

fn Menu.mappings(self, scales: [Scale]) -> List<Mapping> {
  claim every mapping: Mapping { result.has(mapping) == @calls_for(mapping, scales) }

  scalings = scales.map(scale => Mapping.scaled(scale))
  countings = [Mapping.counted(0), :counted(1)].filter(
    counting => not scalings.any(scaling => @agrees(counting, scaling))
  )

  scalings + countings
}

fn Menu.agrees(self, a: Mapping, b: Mapping) -> Bool {
  claim result == @is_stored_alike(a, b)

  @choices.all(choice => a.stored_for(choice) == b.stored_for(choice))
}

// Returns the forms that have this mapping, and can store every choice.
fn Menu.forms_with(self, mapping: Mapping) -> List<Form> {
  claim every form: Form {
    result.has(form) == (form.mapping == mapping and @suits(form))
  }

  prove every encoding: Encoding {
    every stored: i128 {
      encoding.can_store(stored) == (encoding.lowest() <= stored <= encoding.highest())
    }
  } by {
    encodings.stores_just_its_range(encoding, stored)
  }

  (low, high) = @stored_range(mapping) else return []
  encodings.all
    .filter(encoding => encoding.lowest() <= low and high <= encoding.highest())
    .map(encoding => Form { encoding, mapping })
}

// Returns the lowest and highest integers that are stored, or none if some choice has no integer.
fn Menu.stored_range(self, mapping: Mapping) -> (i128, i128)? {
  claim (result is none) == any choice in @choices { mapping.stored_for(choice) is none }
  claim if result is some((lowest, highest)) {
    every choice in @choices {
      mapping.stored_for(choice) is some(stored) and lowest <= stored <= highest
    }
      and any choice in @choices { mapping.stored_for(choice) == lowest }
      and any choice in @choices { mapping.stored_for(choice) == highest }
  }

  var low = try mapping.stored_for(@choices[0]), high = low
  for choice in @choices {
    stored = try mapping.stored_for(choice)
    low = min(low, stored)
    high = max(high, stored)
  }

  (low, high)
}
