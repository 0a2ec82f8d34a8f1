// Two spellings that nobody could tell apart have to be one name, or an owner gets the cap twice.
// Two that differ have to stay apart, or one owner's people read another's objections.

fn chars_where(is_wanted: fn(Char) -> Bool) -> List<Char> {
  var found = List<Char>()
  for code in 0..=0x10ffff {
    if Char.of(u32(code)) is some(char) and is_wanted(char) { found.push(char) }
  }

  found
}

fn is_unseen(char: Char) -> Bool {
  unicode.is_default_ignorable(char) or (unicode.category(char) is :control and not char.is_space())
}

test "no character that draws nothing makes another name, wherever it is" {
  set_time_limit(2m)
  for c in chars_where(is_unseen) {
    for name in ["{c}Þór hf.", "Þ{c}ór hf.", "Þo{c}\u{301}r hf.", "Þór {c} hf.", "Þór hf. {c}"] {
      expect name_key(name) == name_key("Þór hf.")
    }
  }
}

test "every kind of space is a space" {
  set_time_limit(2m)
  for c in chars_where(char => char.is_space()) {
    for name in ["Þór{c}hf.", "{c}Þór {c}{c}hf.{c}"] {
      expect name_key(name) == name_key("Þór hf.")
    }
  }
}

test "a character that can be seen does make another name" (c: Char) {
  if not is_unseen(c) { expect name_key("Þ{c}ór hf.") != name_key("Þór hf.") }
}

// An owner is looked up by what was typed, and saved under the tidy name.
test "tidying a name keeps its key" (name: Text) { expect name_key(tidy(name)) == name_key(name) }

// ## Looking alike

fn is_left_out(char: Char) -> Bool {
  is_unseen(char)
    or char.is_space()
    or unicode.category(char) is :connector_punctuation | :dash_punctuation | :open_punctuation
      | :close_punctuation | :initial_punctuation | :final_punctuation | :other_punctuation
      | :space_separator
}

test "no punctuation or space stops two names from looking alike, wherever it is" {
  set_time_limit(2m)
  for c in chars_where(is_left_out) {
    for name in ["{c}ÞÓR hf.", "Þór{c}h{c}{c}f", "Þo{c}\u{301}rhf", "Þór hf{c}"] {
      expect look_key(name) == "þórhf"
    }
  }
}

test "any other character does" (c: Char) {
  if not is_left_out(c) { expect look_key("Þór{c} hf.") != look_key("Þór hf.") }
}

test look_key {
  "Jón & Co. (2) – „Ægir“" => "jónco2ægir"
  "A\u{301}lda h/f"        => "áldahf"
  "Q\u{301} hf."           => "q\u{301}hf"
  "A+B hf."                => "a+bhf"
  "..."                    => ""
}
