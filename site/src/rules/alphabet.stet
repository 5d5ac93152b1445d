// The basic GSM alphabet, which is all that the gateway sends.

// Any other character costs two, or makes the network send the whole screen in a wider encoding.
const gsm_alphabet = "@£$¥èéùìòÇ\nØø\rÅåΔ_ΦΓΛΩΠΨΣΘΞÆæßÉ !\"#¤%&'()*+,-./0123456789:;<=>?"
  + "¡ABCDEFGHIJKLMNOPQRSTUVWXYZÄÖÑÜ§¿abcdefghijklmnopqrstuvwxyzäöñüà"

const gsm_characters = gsm_alphabet.char_list()

pub spec fn is_gsm(text: [u8]) -> Bool {
  is_utf8(text) and every code in utf8_chars(text) { gsm_characters.any(it => Int(it) == code) }
}

// The characters of a text that are outside the alphabet.
pub fn costly_in(text: Str) -> List<Char> {
  claim result.is_empty() == is_gsm(text)

  text.char_list().filter(character => not gsm_characters.has(character))
}

// Replaces the marks that a word processor puts in.
pub fn made_plain(text: Str) -> Text {
  var plain = ""
  for character in text.chars {
    match character {
      '‘' | '’' => plain.add("'")
      '“' | '”' => plain.add("\"")
      '–' | '—' => plain.add("-")
      '…' => plain.add("...")
      '\u{a0}' => plain.add(" ")
      else => plain.push_char(character)
    }
  }

  plain
}

pub proof fn gsm_adds_up(a: [u8], b: [u8]) {
  require is_gsm(a) and is_gsm(b)
  claim is_gsm(a + b)
}
