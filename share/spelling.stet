// When two names of dishes or of people count as the same.
import unicode

// A page shows any run of spaces as one, so that's how a name is saved.
pub fn tidy(name: Str) -> Text { unicode.words(name).join(" ") }

// Names that differ only in capitals, spacing or invisible characters have the same key.
pub fn look_key(name: Str) -> Text {
  visible = unicode.split_where(name, unicode.is_default_ignorable).join("")
  unicode.name_key(tidy(visible))
}

expect look_key(" FISH\u{a0} \u{200b}soup") == look_key("Fish soup")
expect look_key("Fishsoup") != look_key("Fish soup") and look_key("Får") != look_key("Far")
