// Compares and tidies the names that people type.
import unicode

// Names that differ only in their capitals or their spacing have the same key.
pub fn name_key(name: Str) -> Text { unicode.name_key(tidy(name)) }

pub fn tidy(name: Str) -> Text {
  unicode.trim(name.replace("\u{a0}", " ")).words().list().join(" ")
}

expect name_key(" ÞÓR  hf.") == name_key("Þór\u{a0}hf.") and name_key("Þór") != name_key("Þor")
