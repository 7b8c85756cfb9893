// Which spellings of an email address reach the same mailbox.
import smtp
import unicode
import ./letters { is_combining_mark, without_dots_on_i }
import ./punycode

// Two addresses have the same key if they differ only in case, in how an accent is typed, or in
// the form of their domain. `unicode.name_key` won't do, since it also takes ß for ss.
pub fn key_of(address: Str) -> Text {
  lower = address.lower_ascii()
  if lower.is_ascii() and not lower.contains(punycode.prefix) { return lower }
  (name, some(domain)) = lower.cut('@') else panic("an address has an @")
  host = ascii_domain(domain) else panic("an address has a domain")
  "{unicode.fold_simple(without_dots_on_i(name))}@{host.split('.').map(label_key).join(".")}"
}

// Mail keeps the dot of an İ in a domain, where the xn-- form hides it.
fn label_key(label: Str) -> Text {
  spelled = punycode.decode(label) else Text(label)
  undotted = without_dots_on_i(spelled)
  if undotted == unicode.nfd(spelled) { return label.lower_ascii() }
  (ascii_domain(undotted) else undotted).lower_ascii()
}

// Says that this is just an address, with no name, comment, quotes or full stop around it.
pub fn is_bare(address: Str) -> Bool {
  (name, some(domain)) = address.cut('@') else return false
  if name.is_empty() or name[0] is '.' | '\'' { return false }
  ascii_domain(domain) is not none and address.chars.all(is_allowed)
}

fn is_allowed(c: Char) -> Bool {
  match c {
    '<' | '>' | '(' | ')' | '"' | ',' | ';' | ':' => false
    '!'..='~' => true
    else => unicode.is_letter(c) or unicode.is_digit(c) or is_combining_mark(c)
  }
}

// Returns the domain as mail spells it, or none if it isn't one. The library only converts the
// domain of an address whose name is ASCII, so it's given such a name.
fn ascii_domain(domain: Str) -> Text? {
  address = try smtp.Address.parse_international("a@{unicode.nfkc(domain)}")
  Text(address.with_ascii_domain().as_str().trim_prefix("a@"))
}
