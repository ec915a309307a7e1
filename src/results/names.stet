// Decides when two spellings are one name, and when what was typed is no name at all.
import unicode

// Two spellings have one key if they differ only in case, in spacing, in the curl of an apostrophe
// or in what can't be seen.
pub fn key_of(typed: Str) -> Text {
  var visible = ""
  for char in typed.chars {
    if unicode.is_default_ignorable(char) { continue }
    visible.push_char(if char is '‘' | '’' { '\'' } else { char })
  }

  unicode.name_key(tidy_name(visible))
}

fn tidy_name(typed: Str) -> Text { unicode.words(typed).join(" ") }

// The first spelling of each name, so that "ann  lee" later in the file is still Ann Lee.
pub type Spellings { by_key: Map<Text, Text> }

pub fn Spellings.new() -> Spellings { Spellings { by_key: Map() } }

pub fn Spellings.of(edit self, typed: Str) -> Text {
  @by_key.get_or_insert(key_of(typed), tidy_name(typed))
}

fn is_unseen(char: Char) -> Bool { char.is_space() or unicode.is_default_ignorable(char) }

pub fn looks_blank(typed: Str) -> Bool { typed.chars.all(char => is_unseen(char)) }

// A few letters are fillers that can't be seen, so they don't count.
pub fn has_letter_or_digit(typed: Str) -> Bool {
  typed.chars.any(
    char => (unicode.is_letter(char) or unicode.is_digit(char)) and not is_unseen(char)
  )
}

// The first and last code point of each range.
const quotation_marks: List<Int> =
  unicode.property_ranges("Quotation_Mark") else panic("Unicode has this property")

// The double prime and the ditto mark itself aren't among Unicode's quotation marks.
fn is_ditto_mark(char: Char) -> Bool {
  char is '\u{2033}' | '\u{3003}'
    or quotation_marks.chunks(2).any(range => range[0] <= Int(char) <= range[1])
}

// As a name, every ditto mark would be the same session, boat or rower, whichever it stood for.
pub fn is_ditto(typed: Str) -> Bool {
  not looks_blank(typed) and typed.chars.all(char => is_unseen(char) or is_ditto_mark(char))
}
