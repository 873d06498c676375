// A terminal sends Alt and a key as Esc and that key. The widgets read all of those as Alt, except
// where the key begins with another Esc: Alt-Esc would reach the view as Esc twice.
import screen_io { ScreenIo }

const escape: u8 = 0x1b

// Wraps the screen, so that an Esc that arrives together with another is never a key of its own.
pub data WithAltEscape {}

pub WithAltEscape is ScreenIo {
  forward size, palette, is_full_screen, hold, release, draw, write, wait_for_resize, suspend

  fn read(self, max_bytes: Size) -> ScreenIo.read {
    match ScreenIo.read(max_bytes) {
      :bytes(typed) => :bytes(join_escapes(typed))
      other => other
    }
  }
}

// Makes each run of Escs part of the key that follows it.
fn join_escapes(typed: [u8]) -> List<u8> {
  var joined = List<u8>(), run = 0
  for byte in typed {
    if byte == escape {
      run += 1
      continue
    }

    // An arrow's own bytes begin with Esc and [ or O, so with Alt it has two.
    joined.grow_by(min(run, if byte is '[' | 'O' { 2 } else { 1 }), escape)
    joined.push(byte)
    run = 0
  }

  // If no key follows, Ctrl-Alt-Space stands in for Alt-Esc. Nothing acts on it.
  if run > 0 { joined.push(escape) }
  if run > 1 { joined.push(0) }
  joined
}
