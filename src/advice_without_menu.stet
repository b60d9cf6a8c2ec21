// Chooses values to try for a setting that has no menu, so that the file that's saved tells its
// interpretations apart. The device may refuse any value, so there's a suggestion of each reach.
//
// A value is judged by supposing that each interpretation in turn is the true one, writing the
// value into the latest file as the device then would, and counting the interpretations that still
// fit.
import ./encodings { Encoding }
import ./interpretations { Family, Field, Sample }
import ./mappings { Form, Reading }
import ./matching
import ./numbers { Billionths, Value }
import ./patches { leaves_at_most, most_survivors }
import ./suggestions { Reach, Suggestion, max_left_without_menu }

// Returns the best value of each reach, and more for the interpretations that can store none of
// those, starting with the one that the device is likeliest to take. They start from the last
// sample, which all the families have to fit.
pub fn suggest(families: [Family], samples: [Sample]) -> List<Suggestion> {
  require not samples.is_empty()
  claim every suggestion in result { suggestion.leaves < interpretations.exact_count(families) }

  // With more interpretations than this, the promise rests on the reasoning at
  // `max_left_without_menu`.
  claim if interpretations.exact_count(families) <= max_left_without_menu {
    every suggestion in result {
      leaves_at_most(
        suggestion.leaves,
        interpretations.list_fields(families),
        samples[samples.size - 1].bytes,
        suggestion.value,
      )
    }
  }

  latest = samples[samples.size - 1]
  seen = summarize(samples)
  count = interpretations.count(families)
  fields = if count <= max_left_without_menu {
    interpretations.list_fields(families)
  } else {
    List<Field>()
  }

  forms = forms_of(families)
  values = values_to_try(forms, seen)
    .filter(value => value != latest.value.number)
    .sorted_by(value => seen.strangeness(value))

  var best = Map<Reach, Suggestion>()
  for value in values {
    invariant every _, suggestion in best { is_honest(suggestion, count, fields, latest.bytes) }

    reach = seen.reach(value)
    rival = best.get(reach)
    if rival is some(suggestion)
        and seen.strangeness(suggestion.value.as_number()) < seen.strangeness(value) {
      continue
    }

    if not forms.any(form => can_hold(form, value)) { continue }
    leaves = leaves_after(value, count, fields, latest.bytes)
    if leaves < (rival?.leaves else count) {
      best[reach] = Suggestion { value: Reading { number: value }, reach, leaves }
    }
  }

  // A refusal can't be noted, so a device that refused every value would get the same advice again.
  var chosen = best.values()
  var unserved =
    forms.filter(form => not chosen.any(suggestion => can_hold(form, suggestion.value.as_number())))
  for value in values {
    invariant every suggestion in chosen { is_honest(suggestion, count, fields, latest.bytes) }

    if not unserved.any(form => can_hold(form, value)) { continue }
    leaves = leaves_after(value, count, fields, latest.bytes)
    if leaves >= count { continue }
    chosen.push(Suggestion { value: Reading { number: value }, reach: seen.reach(value), leaves })
    unserved.retain(form => not can_hold(form, value))
  }

  chosen.sorted_by(suggestion => seen.strangeness(suggestion.value.as_number()))
}

spec fn is_honest(suggestion: Suggestion, count: Int, fields: [Field], file: [u8]) -> Bool {
  suggestion.leaves < count
    and (count > max_left_without_menu
      or leaves_at_most(suggestion.leaves, fields, file, suggestion.value))
}

// Returns how many of `count` interpretations the value may leave. `fields` lists them, unless
// there are too many to judge one by one.
fn leaves_after(value: Value, count: Int, fields: [Field], file: [u8]) -> Int {
  if count > max_left_without_menu {
    max_left_without_menu
  } else {
    most_survivors(fields, file, Reading { number: value }).left.size
  }
}

fn forms_of(families: [Family]) -> List<Form> {
  families.flat_map(family => family.mappings.map(mapping => Form {
    encoding: family.encoding,
    mapping,
  }))
}

fn can_hold(form: Form, value: Value) -> Bool {
  matching.bytes_for(Reading { number: value }, form.encoding, form.mapping) is not none
}

// What the noted values say about the setting, in billionths. `step` divides them all, and `unit`
// is the last decimal place that any of them uses.
data Seen { low: i128, high: i128, step: i128, unit: i128 }

fn summarize(samples: [Sample]) -> Seen {
  values = samples.map(sample => sample.value.as_number())
  first = values[0].billionths
  var seen = Seen { low: first, high: first, step: 0, unit: numbers.one }
  for value in values {
    noted = value.billionths
    seen.low = min(seen.low, noted)
    seen.high = max(seen.high, noted)
    seen.step = numbers.gcd(seen.step, noted)
    while noted % seen.unit != 0 { seen.unit /= 10 }
  }

  if seen.step == 0 { seen.step = seen.unit }
  seen
}

fn Seen.reach(self, value: Value) -> Reach {
  if value.billionths % @unit != 0 { return :finer }
  if value.billionths < 0 <= @low { return :negative }
  if value.billionths > @high {
    :above
  } else if value.billionths < @low {
    :below
  } else {
    :between
  }
}

// A device is likelier to take a value for which this is lower: one with no new decimal places or
// sign, that's near those that were noted, and is a multiple of their step. Ties go to the higher.
fn Seen.strangeness(self, value: Value) -> (Int, Bool, i128, Bool, Bool) {
  n = value.billionths
  var new_places = 0, unit = @unit
  while n % unit != 0 {
    unit /= 10
    new_places += 1
  }

  (new_places, n < 0 <= @low, max(max(@low - n, n - @high), 0), n % @step != 0, n < @low)
}

// Returns the integers at which an encoding parts ways with others: the ends of its range, the
// first carry into another digit or byte, and for text, wherever a digit gives way to padding.
fn landmarks(encoding: Encoding) -> List<i128> {
  var found: List<i128> = [0, 9, 99, 255, encoding.lowest(), encoding.highest()]
  if encoding.kind is :zero_padded | :space_padded {
    for size in 1..encoding.size {
      narrower = Encoding { ..encoding, size }
      found.extend([narrower.lowest(), narrower.highest()])
    }
  }

  found
}

table values_per_byte(kind: encodings.Kind) -> i128 {
  :unsigned or :signed          => 256
  :bcd                          => 100
  :zero_padded or :space_padded => 10
}

// Returns the last integers before a carry, below and above those that were noted. Interpretations
// that share only their lowest byte agree that far.
fn nearest_carries(kind: encodings.Kind, scale: numbers.Scale, seen: Seen) -> List<i128> {
  base = values_per_byte(kind)
  starts = [seen.low, seen.high].map(billionths => {
    stored = scale.stored_for(Value { billionths }) else panic("the scale fits what was noted")
    stored.floor_div(base) * base
  })

  [starts[0], starts[1] + base - 1]
}

// Returns values near those that were noted, and near those at which interpretations part ways.
fn values_to_try(forms: [Form], seen: Seen) -> List<Value> {
  var values = Set<Value>()
  for Form { encoding, mapping } in forms {
    :scaled(scale) = mapping else panic("only a menu has positions")
    turns = landmarks(encoding) + nearest_carries(encoding.kind, scale, seen)
    centers = [seen.low, (seen.low + seen.high) / 2, seen.high]
      + turns.map(stored => scale.roughly_shown(stored))

    // The scale's smallest step that needs no new decimal place, such as 0.5 for eighths in tenths.
    plain_step = scale.smallest_step() / numbers.gcd(scale.smallest_step(), seen.unit) * seen.unit
    steps = [seen.step, seen.unit, max(seen.unit / 10, 1), scale.smallest_step(), plain_step]
    for center in centers {
      for step in steps {
        rounded = center.floor_div(step) * step
        for near in [rounded + step, rounded, rounded - step] {
          if Billionths.of(near) is some(billionths) { values.add(Value { billionths }) }
        }
      }
    }
  }

  values.keys()
}
