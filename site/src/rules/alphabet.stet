// The basic GSM alphabet, which is all that the gateway sends.

// Any other character costs two, or makes the network send the whole screen in a wider encoding.
pub const gsm_alphabet = "@£$¥èéùìòÇ\nØø\rÅåΔ_ΦΓΛΩΠΨΣΘΞÆæßÉ !\"#¤%&'()*+,-./0123456789:;<=>?"
  + "¡ABCDEFGHIJKLMNOPQRSTUVWXYZÄÖÑÜ§¿abcdefghijklmnopqrstuvwxyzäöñüà"

pub spec fn is_gsm(text: [u8]) -> Bool {
  is_utf8(text) and every code in utf8_chars(text) { utf8_chars(gsm_alphabet).has(code) }
}
