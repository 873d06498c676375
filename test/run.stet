// Types into the built program, PROGRAM, on a terminal of its own, and checks what it draws. The
// empire has as many peoples and trades as the form allows, so each key has the most to count.
import ./lists { numbered }
import ./typing { built_program, Run }

fn main() {
  var run = Run.start(built_program(), :terminal)
  for (keys, text) in [
    ("", "A CENSUS OF NOWHERE"),
    ("\t\x15{numbered("Folk", 10)}\t\x15{numbered("trade", 30)}", "trade 30"),
    ("\r", "11 provinces"),
    ("H", "left-handed residents"),
    ("\r", "75 towns"),
    ("\r", "169 streets"),
    ("\r", "households"),
    ("r", "Kin and partners"),
    ("b", "Bookmarked"),
    ("g7\r", "towns"),
    ("T", "left-handed trade 30s"),
    ("r", "Kin and partners"),
    ("q", "## "),
  ] {
    run.press(keys, text)
  }

  _ = run.finish()
}
