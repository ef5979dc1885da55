// Which names a dish or a person may be given, and when two of them count as the same.
import calls
import unicode

// A page shows any run of spaces as one, so that's how a name is saved.
pub fn tidy(name: Str) -> Text { unicode.words(name).join(" ") }

// The blank braille character and the Hangul fillers take up room, but show nothing. So does a byte
// order mark, once `tidy` has made it a space.
fn is_filler(c: Char) -> Bool {
  c is '\u{2800}' | '\u{115f}' | '\u{1160}' | '\u{3164}' | '\u{ffa0}' | '\u{feff}'
}

fn is_invisible(c: Char) -> Bool {
  is_control = c is '\u{0}'..='\u{1f}' | '\u{7f}'..='\u{9f}' | '\u{fff9}'..='\u{fffc}'
  is_filler(c) or unicode.is_default_ignorable(c) or (is_control and not c.is_space())
}

// Names that differ only in capitals, spacing or invisible characters have the same key.
fn visible_key(name: Str) -> Text {
  unicode.name_key(tidy(unicode.split_where(name, is_invisible).join("")))
}

fn spaced_key(name: Str) -> Text { visible_key(unicode.split_where(name, is_filler).join(" ")) }

// A filler can pass for nothing or for a space, so it's read both ways.
fn show_the_same(a: Str, b: Str) -> Bool {
  visible_key(a) == visible_key(b) or spaced_key(a) == spaced_key(b)
}

fn straightened(name: Str) -> Text { name.replace("’", "'").replace("‘", "'") }

// Which apostrophe is typed depends on the keyboard, so that doesn't count either.
pub fn look_alike(a: Str, b: Str) -> Bool { show_the_same(straightened(a), straightened(b)) }

// Returns where the name that `typed` means is. An older menu may have several that look alike, so
// the one that's spelled most like it comes first.
pub fn closest(names: [Text], typed: Str) -> Int? {
  names.find_where(name => unicode.name_key(name) == unicode.name_key(typed))
    else names.find_where(name => show_the_same(name, typed))
    else names.find_where(name => look_alike(name, typed))
}

// With one of these, "viL" can show as "Liv".
fn changes_direction(c: Char) -> Bool { c is '\u{202a}'..='\u{202e}' | '\u{2066}'..='\u{2069}' }

pub fn without_direction(name: Str) -> Text {
  unicode.split_where(name, changes_direction).join("")
}

// Returns why this can't be a new name. It isn't a `where` on the types, since a name that's
// already saved may break it.
pub fn objection(name: Str) -> Str? {
  if visible_key(name).is_empty() { return "That name has nothing visible." }
  if without_direction(name) != name {
    return "A name can't have a character that changes the text's direction."
  }

  none
}

pub fn check_is_legible(name: Str) {
  if objection(name) is some(reason) { fail calls.invalid(reason) }
}

test look_alike {
  " FISH\u{a0} \u{200b}soup", "Fish soup" => true
  "Fish\u{2800}soup", "Fish soup"         => true
  "Fish\u{2800}soup", "Fishsoup"          => true
  "Fishsoup", "Fish soup"                 => false
  "Får", "Far"                            => false
  "Liv", "L\u{456}v"                      => false  // That's a Cyrillic letter, which is a limit that README.md gives.
}

expect closest(["O'Neil", "O’Neil"], each("o’neil", "O’Neil\u{200b}")) == 1
expect closest(["O'Neil", "O’Neil"], "O‘Neil") == 0 and closest(["O'Neil"], "ONeil") is none
expect objection(each("ليلى", "שרה", "🐟", "Zoë\u{200e}")) is none
