// When two names of dishes or of people count as the same.
import unicode

// A page shows any run of spaces as one, so that's how a name is saved.
pub fn tidy(name: Str) -> Text { unicode.words(name).join(" ") }

// Names that differ only in capitals, spacing or invisible characters have the same key.
fn visible_key(name: Str) -> Text {
  visible = unicode.split_where(name, unicode.is_default_ignorable).join("")
  unicode.name_key(tidy(visible))
}

// Which apostrophe is typed depends on the keyboard, so that doesn't count either.
pub fn look_key(name: Str) -> Text { visible_key(name.replace("’", "'").replace("‘", "'")) }

// Returns where the name that `typed` means is. An older menu may have several that look alike, so
// the one that's spelled most like it comes first.
pub fn closest(names: [Text], typed: Str) -> Int? {
  names.find_where(name => unicode.name_key(name) == unicode.name_key(typed))
    else names.find_where(name => visible_key(name) == visible_key(typed))
    else names.find_where(name => look_key(name) == look_key(typed))
}

expect look_key(" FISH\u{a0} \u{200b}soup") == look_key("Fish soup")
expect look_key("Fishsoup") != look_key("Fish soup") and look_key("Får") != look_key("Far")
expect closest(["O'Neil", "O’Neil"], each("o’neil", "O’Neil\u{200b}")) == 1
expect closest(["O'Neil", "O’Neil"], "O‘Neil") == 0 and closest(["O'Neil"], "ONeil") is none
