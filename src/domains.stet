// Reads a domain name as someone would type or paste it.
import smtp
import unicode

// Returns the name in lower case, without the rest of a web address, or none if it isn't one.
pub fn parse(typed: Str) -> Text? {
  address = unicode.lower(unicode.trim(typed))
  rest_of_url = address.trim_prefix("https://").trim_prefix("http://")
  (written, port) = rest_of_url.cut('/').0.cut('?').0.cut('#').0.cut(':')
  if port is some(digits) and digits.parse_digits(10) is none { return none }
  host = written.trim_suffix(".")
  name = if host.strip_prefix("www.") is some(rest) and not is_ending(rest) { rest } else { host }
  labels = name.split('.').list()
  ending = try labels.last()
  is_domain = labels.size >= 2
    and labels.all(is_label)
    and name.char_count() <= 253
    and ending.to_int() is none
  if is_domain { name } else { none }
}

const second_levels: List<Text> = ["co", "com", "net", "org", "gov", "edu", "ac"]

// Whether names are registered under this, as they are under com and co.uk. That's a guess, since
// each registry has its own.
fn is_ending(name: Str) -> Bool {
  (first, some(country)) = name.cut('.') else return true
  second_levels.has(first)
    and country.char_count() == 2
    and country.char_list().all(unicode.is_letter)
}

// Any script is allowed, since look-alike letters are what many complaints are about.
fn is_label(label: Str) -> Bool {
  1 <= label.char_count() <= 63
    and not label.starts_with("-")
    and not label.ends_with("-")
    and label.char_list().all(c => c == '-' or (c != '_' and unicode.is_word_char(c)))
}

// A name in another script has several spellings, which all have one form in ASCII.
pub fn are_same(a: Str, b: Str) -> Bool { in_ascii(a) == in_ascii(b) }

// This borrows the conversion that mail uses, for which straße.de isn't strasse.de. A Chinese or
// Japanese keyboard types its own full stop for a dot.
pub fn in_ascii(name: Str) -> Text {
  if name.is_ascii() { return name }
  plain = unicode.nfkc(name).replace("。", ".")
  address = smtp.Address.parse_international("a@{plain}") else return plain
  address.with_ascii_domain().as_str().trim_prefix("a@")
}

expect parse(" HTTPS://www.Larkspur-Tea.shop/sale?a=1 ") == "larkspur-tea.shop"
expect parse("www.com") == "www.com"
expect parse("shop.example.co.uk.") == "shop.example.co.uk"
expect parse("MÜLLER.de") == "müller.de"
expect parse("col·legi.cat") is none and parse("xn--collegi-xma.cat") == "xn--collegi-xma.cat"

test "a registered name is read as itself, with or without a www in front" {
  kind = each("co", "com", "net", "org", "gov", "edu", "ac")
  for ending in ["com", "de", "{kind}.uk", "{kind}.au", "{kind}.рф"] {
    for name in ["tea.{ending}", "www.{ending}"] {
      for typed in [copy name, "www.{name}", "https://{name.upper_ascii()}./sale"] {
        expect parse(typed) == name
      }
    }
  }
}

// `rest` is anything at all, such as another address.
test "a web address is read as its host, and never as anything else in it" (rest: Text) {
  for start in ["", "http://", "HTTPS://www."] {
    for port in ["", ":80", ".:65535"] {
      for end in ["", "/{rest}", "?{rest}", "#{rest}", "?to=a@b.example:1/", "#a.example/"] {
        expect parse("{start}tea.example{port}{end}") == "tea.example"
        expect parse("{start}a.example{port}@tea.example{end}") is none
        expect parse("{start}tea.example{port}:x{end}") is none
      }
    }
  }
}

test "a name that only resembles an ending such as co.uk loses its www" {
  name = each("co.com", "com.shop", "coo.uk", "me.uk", "co.u", "co.u2", "co.uk.com", "co.co.uk")
  expect parse("www.{name}") == name
}

test "what isn't a domain name is refused" {
  expect parse(each("", "tea", "a..com", "-a.com", "a b.com", "a_b.com", "a@b.com", "10.0.0.1"))
    is none
  expect parse("{"a".repeat(64)}.com") is none
}
