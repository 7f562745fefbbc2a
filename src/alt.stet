// Alt with another key. A terminal sends it as an Esc together with that key.
import screen_io { ScreenIo }
import extra/tui { Event }

// Whether this is Alt with a key that no widget should see. Only a text field has any use for the
// others, which erase a word or move by one.
pub fn is_ignored(event: Event) -> Bool {
  event is :key(key, mods)
    and mods.has_alt
    and key is not :backspace | :left | :right | :char('b' | 'd' | 'f')
}

// Alt-Esc as terminals with the "CSI u" protocol send it: Esc [ KEY ; MODIFIERS u. The key 27 is
// Esc, and the modifiers are 1, plus 2 for Alt.
const alt_escape = "\x1b[27;3u"

// The interface would read two Escs that come together as two keys, so this respells them as
// Alt-Esc. They're left alone if `[` or `O` follows: the second Esc then begins a key such as an
// arrow, and the interface already reads that as Alt with the key.
pub fn spell_out_escapes(input: [u8]) -> List<u8> {
  var spelled = List<u8>(), at = 0
  while at < input.size {
    if input[at..].starts_with("\x1b\x1b") and input.get(at + 2) is not some('[' | 'O') {
      spelled.extend(alt_escape)

      // If more follows, the second Esc came together with that.
      at += if at + 2 < input.size { 1 } else { 2 }
    } else {
      spelled.push(input[at])
      at += 1
    }
  }

  spelled
}

// The terminal, with its input spelled that way.
pub data SpelledScreen {}

pub SpelledScreen is ScreenIo {
  forward size, palette, is_full_screen, hold, release, draw, write, wait_for_resize, suspend

  fn read(self, max_bytes: Size) -> ScreenIo.read {
    match ScreenIo.read(max_bytes) {
      :bytes(input) => :bytes(spell_out_escapes(input))
      other => other
    }
  }
}
