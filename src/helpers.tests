// What the tests that were worked out by hand have in common.
import server/scenarios { CommandResult, write_file }
import ./interpretations { Sample }
import ./main
import ./mappings { Reading }
import ./numbers

// No setting fits this byte.
pub const gap: u8 = 0x7e

pub fn sample(bytes: [u8], shown: Str) -> Sample {
  number = numbers.parse_value(shown) else panic("that's a number")
  Sample { bytes, value: Reading { number } }
}

// Runs the scene on a simulated machine that has the command. The folder d has the notes, and the
// files as a, b and c. The menus are given without their header.
pub fn with_files(files: [List<u8>], notes: Str, menus: Str, scene: fn()) {
  scenarios.run(main.main, autostart: false, () => {
    for at, bytes in files { write_file("d/{["a", "b", "c"][at]}", bytes) }
    write_file("d/notes.csv", notes)
    write_file("menus.csv", "setting,menu\n{menus}\n")
    scene()
  })
}

pub fn expect_report(result: CommandResult, exit_code: u8, printed: Str) {
  expect result == CommandResult { exit_code, stdout: "{printed}\n" }
}

pub fn expect_refusal(result: CommandResult, message: Str, exit_code: u8 = 2) {
  expect result == CommandResult { exit_code, stderr: "fieldfind: {message}\n" }
}
