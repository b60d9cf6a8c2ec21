// What advice with a menu and advice without one have in common.
import ./encodings
import ./mappings { Reading }

// If the device takes this value, at most `leaves` interpretations still fit, and that isn't all.
pub data Suggestion { value: Reading, reach: Reach, leaves: Int }

// How far a value is from those that the device is known to take: its menu's choices, or else the
// noted values. The higher the risk, the likelier a refusal.
pub table Reach | risk: Int {
  in_menu       | 0
  between       | 1
  above         | 2
  below         | 2
  negative      | 3  // None of the noted values is.
  finer         | 4  // It has more decimal places than any of them.
}

// An interpretation can only follow a change if it overlaps the bytes that changed, and then with
// only one scale. So no change can leave more than this many.
pub const max_left_without_menu: Int =
  encodings.all.sum(encoding => encoding.size + encodings.max_size - 1)

// With a menu, one counting can follow the change as well as one scale.
pub const max_left_with_menu: Int = 2 * max_left_without_menu
