// Which spellings are the same name, in any file. A subscriber's interests are a list of names, and
// a reason or a decision is read as one.
import unicode
import ./letters

// The name of an automation, an email or an interest, as `read_name` spells it.
pub type Name = Text

// Ignores case, outer spaces and invisible characters, so that "Hello " in the history is the email
// "hello". Any run of white space is one ordinary space, and a curly apostrophe is a straight one.
pub fn read_name(text: Str) -> Name? {
  var visible = ""
  for c in text.chars {
    match c {
      '‘' | '’' => visible.push('\'')
      _ if c.is_space() => if not visible.ends_with(" ") { visible.push(' ') }
      else => if not unicode.is_default_ignorable(c) { visible.push_char(c) }
    }
  }

  name = with_plain_i(unicode.name_key(visible))
  if name.is_empty() { none } else { name }
}

// I is the capital of both i and the Turkish ı, so ignoring case makes them one letter.
fn with_plain_i(take name: Text) -> Text {
  if name.is_ascii() { return name }
  unicode.nfc(letters.without_dots_on_i(name.replace("ı", "i")))
}

// Reads the rest of a text as a name, if the text starts with this phrase.
pub fn name_after(phrase: Str, text: Str) -> Name? { read_name(try text.strip_prefix(phrase)) }

const interest_separators = ascii_set(";,")

// Reads a subscriber's list of interests. A blank one isn't known, and "none" is known to be empty.
pub fn read_interests(text: Str) -> Set<Name>? {
  names = text.split_in(interest_separators).filter_map(read_name)
  if names.is_empty() { none } else { Set.of(names.filter(name => name != "none")) }
}
