// Which names a dish or a person may be given, and when two of them count as the same.
//
// Two names count as the same if they `look_alike`: they differ only in capitals, spacing,
// invisible characters or the kind of apostrophe. No dish gets a name that looks like another's,
// and nobody gets one that looks like a current shipmate's.
//
// An older menu may still have several dishes that look alike. A name then means the `closest`, on
// the server and on the page: the one that differs least, and of equals one that isn't retired.
import calls
import unicode

// Which apostrophe is typed depends on the keyboard, so that doesn't count.
pub fn look_alike(a: Str, b: Str) -> Bool { show_the_same(straightened(a), straightened(b)) }

// Returns the saved name of the dish that `typed` means.
pub fn closest(typed: Str, on_menu: [Text], retired: [Text]) -> Text? {
  alike = (on_menu + retired).filter(name => look_alike(name, typed))
  copy try alike.min_by(name => Int(difference(name, typed)))
}

// How two names that look alike may differ, least first.
type Difference = capitals | spaces_or_invisibles | apostrophes

fn difference(a: Str, b: Str) -> Difference {
  if unicode.name_key(a) == unicode.name_key(b) { return :capitals }
  if show_the_same(a, b) { :spaces_or_invisibles } else { :apostrophes }
}

// ## How a name shows

// A page shows any run of spaces as one, so that's how a dish's name is saved.
pub fn tidy(name: Str) -> Text { unicode.words(name).join(" ") }

fn straightened(name: Str) -> Text { name.replace("’", "'").replace("‘", "'") }

// A filler can pass for nothing or for a space, so it's read both ways.
fn show_the_same(a: Str, b: Str) -> Bool {
  has_filler = a.chars.any(is_filler) or b.chars.any(is_filler)
  shown(a, "") == shown(b, "") or (has_filler and shown(a, " ") == shown(b, " "))
}

// What a reader sees of the name, in lower case, if they take each filler for `filler`.
fn shown(name: Str, filler: Str) -> Text {
  var visible = ""
  for c in name.chars {
    if is_filler(c) { visible.add(filler) } else if not is_invisible(c) { visible.push_char(c) }
  }

  unicode.name_key(tidy(visible))
}

// The blank braille character and the Hangul fillers take up room, but show nothing. So does a byte
// order mark, once `tidy` has made it a space.
fn is_filler(c: Char) -> Bool {
  c is '\u{2800}' | '\u{115f}' | '\u{1160}' | '\u{3164}' | '\u{ffa0}' | '\u{feff}'
}

fn is_invisible(c: Char) -> Bool {
  is_control = c is '\u{0}'..='\u{1f}' | '\u{7f}'..='\u{9f}' | '\u{fff9}'..='\u{fffc}'
  unicode.is_default_ignorable(c) or (is_control and not c.is_space())
}

// ## Which names are refused

// With one of these, "viL" can show as "Liv".
fn changes_direction(c: Char) -> Bool { c is '\u{202a}'..='\u{202e}' | '\u{2066}'..='\u{2069}' }

pub fn without_direction(name: Str) -> Text {
  unicode.split_where(name, changes_direction).join("")
}

// Returns why this can't be a new name. It isn't a `where` on the types, since a name that's
// already saved may break it.
pub fn objection(name: Str) -> Str? {
  if shown(name, "").is_empty() { return "That name has nothing visible." }
  if without_direction(name) != name {
    return "A name can't have a character that changes the text's direction."
  }

  none
}

pub fn check_is_legible(name: Str) {
  if objection(name) is some(reason) { fail calls.invalid(reason) }
}

test look_alike {
  " FISH\u{a0} \u{200b}soup", "Fish soup" => true
  "Fish\u{2800}soup", "Fish soup"         => true
  "Fish\u{2800}soup", "Fishsoup"          => true
  "Fishsoup", "Fish soup"                 => false
  "Får", "Far"                            => false
  "Liv", "L\u{456}v"                      => false  // That's a Cyrillic letter, which is a limit that README.md gives.
}

expect closest(each("o’neil", "O’Neil\u{200b}"), ["O'Neil", "O’Neil"], []) == "O’Neil"
expect closest("O‘Neil", ["O'Neil", "O’Neil"], []) == "O'Neil"
expect closest("ONeil", ["O'Neil"], []) is none
expect closest("O‘Neil", ["O’Neil"], ["O'Neil"]) == "O’Neil"
expect closest(each("o'neil", "O'Neil\u{200b}"), ["O’Neil"], ["O'Neil"]) == "O'Neil"
expect objection(each("ليلى", "שרה", "🐟", "Zoë\u{200e}")) is none
