// Shows that what's found by counting fields in the latest file is what the rules ask for.
part of advice_with_menu

proof fn sure_means_fewer(families: [Family], fields: [Field], file: [u8], choice: Reading) {
  require every field: Field { fields.has(field) == lists(families, field) }
  claim is_sure(families, file, choice) == leaves_at_most(fields.size - 1, fields, file, choice)

  prove every saved: List<u8> {
    (fields.count(field => gives(saved, field, choice)) < fields.size)
      == any field in fields { not gives(saved, field, choice) }
  }
}

pub proof fn interchangeable_from_any_example(families: [Family], latest: Sample, menu: Menu) {
  require all_fit(families, latest), are_interchangeable(families, latest.bytes, menu)
  claim every other: Sample {
    if all_fit(families, other) and menu.choices.has(other.value) {
      are_interchangeable(families, other.bytes, menu)
    }
  } by {
    prove every choice in menu.choices {
      every a: Field {
        every b: Field {
          if lists(families, a) and lists(families, b) {
            patches.write_same_file(a, b, other.bytes, choice)
          }
        }
      }
    } by {
      patches.alike_from_any_example(a, b, latest.bytes, other, choice)
    }
  }
}
