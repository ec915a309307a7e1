// Unicode's quotation marks, and then the double prime and the ditto mark itself.
pub const every_ditto =
  "\"'«»‘’‚‛“”„\u{201f}‹›⹂「」『』\u{301d}\u{301e}\u{301f}﹁﹂﹃﹄\u{ff02}＇｢｣" + "\u{2033}\u{3003}"

test "no other character is a ditto mark" {
  for code in 0..=0x10ffff {
    char = Char.of(u32(code)) else continue
    if is_ditto("{char}") { expect every_ditto.chars.has(char) }
  }
}
