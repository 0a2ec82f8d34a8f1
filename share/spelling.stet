// Compares and tidies the names that people type.
import unicode

// Names that differ only in their capitals, or in what `tidy` removes, have the same key.
pub fn name_key(name: Str) -> Text { unicode.name_key(tidy(name)) }

// Names look alike if they have the same key once their punctuation and spaces are left out.
pub fn look_key(name: Str) -> Text {
  name_key(unicode.split_where(name, char => char.is_space() or is_punctuation(char)).join(""))
}

fn is_punctuation(char: Char) -> Bool { unicode.category(char).label.starts_with("P") }

pub const look_alike_advice =
  "Put their vessels under one owner, or rename one so that the names differ."

// Leaves one plain space between words, and nothing that can't be seen. A name that's pasted from a
// PDF or a web page may have a soft hyphen or a thin space in it.
pub fn tidy(name: Str) -> Text {
  var seen = ""
  for char in name.chars {
    is_control = char is '\u{0}'..='\u{1f}' | '\u{7f}'..='\u{9f}'
    if char.is_space() or not (is_control or unicode.is_default_ignorable(char)) {
      seen.push_char(char)
    }
  }

  unicode.words(seen).join(" ")
}

expect name_key(" ÞÓR  hf.") == name_key("Þór\u{a0}hf.") and name_key("Þór") != name_key("Þor")

// Lists names in a sentence. The quotes show which commas and full stops are part of a name.
pub fn quote_all(names: [Text]) -> Text {
  var quoted = names.map(name => Text("“{name}”"))
  last = quoted.pop() else return ""
  if quoted.is_empty() { last } else { "{quoted.join(", ")} and {last}" }
}

expect quote_all(["A"]) == "“A”" and quote_all(["A", "B", "C"]) == "“A”, “B” and “C”"
