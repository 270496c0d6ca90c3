// Keeps words on one line, whatever names have been put in them.

// Spells out each control character and each separator of lines or paragraphs, as in `\n` or
// `\u{1b}`. Backslashes are left alone, so the result is for people and can't be read back.
pub fn one_line(take words: Text) -> Text {
  claim line_breaks(result) == 0

  // Most words are plain ASCII, and a collection may have some for each step of a path.
  if words.bytes.all(byte => byte is ' '..='~') { return words }
  var line = ""
  for char in words.chars {
    match char {
      '\n' => line.add(`\n`)
      '\r' => line.add(`\r`)
      '\t' => line.add(`\t`)
      '\u{0}'..='\u{1f}' | '\u{7f}'..='\u{9f}' | '\u{2028}' | '\u{2029}' =>
        line.add("\\u\{{Int(char).hex(1)}}")
      else => line.push_char(char)
    }
  }

  line
}

pub spec fn line_breaks(text: [u8]) -> Int { text.count(byte => byte == '\n') }
