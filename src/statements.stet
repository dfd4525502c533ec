// Reads what each line of a file says, without looking at the others. README.md has the format.

import ./addresses { Address, Written }
import ./file_rules as rules
import ./network { GatewayAddresses }

// A route and a customer begin with the text of their prefix, for a flag to quote.
pub type Statement =
  | blank
  | tower(name: Str)
  | link(a: Str, b: Str)
  | route(text: Str, written: Written, via: Str)
  | customer(text: Str, written: Written, name: Text)
  | gateway(GatewayAddresses)
  | unreadable(why: Text)

// Returns a statement for each line.
pub fn read(text: Str) -> List<Statement> {
  claim rules.are_statements_of(text, result)

  var statements = List<Statement>()
  for line in text.lines() { statements.push(read_line(line)) }
  statements
}

fn read_line(line: Str) -> Statement {
  claim rules.says(line, result)

  if cuts_a_word(line) { return :unreadable("a # needs a space before it") }
  if stray_break_in(line.trim()) is some(stray) {
    return :unreadable("a line has to end with LF or CR LF, not {stray.title}")
  }

  words = line.cut('#').0.words().list()
  match words[..] {
    [] => :blank
    ["tower", name] => :tower(name)
    ["link", a, b] => :link(a, b)
    ["route", text, "via", neighbor] => {
      written = addresses.parse_prefix(text) else return not_a_prefix(text)
      :route(text, written, neighbor)
    }
    ["customer", text, _, ..] => {
      written = addresses.parse_prefix(text) else return not_a_prefix(text)
      if first_prefix(words[2..]) is some(word) {
        return :unreadable("{word} is a second block, and each block needs its own line")
      }

      :customer(text, written, words[2..].join(" "))
    }
    ["gateway", _, ..] => read_gateway(words[1..])
    [keyword, ..] => :unreadable("expected {form_of(keyword)}")
  }
}

fn first_prefix(words: [Str]) -> Str? {
  claim if result is none {
    every word in words { addresses.is_no_prefix(word) }
  }

  for word in words {
    if addresses.parse_prefix(word) is not none { return word }
  }

  none
}

fn read_gateway(texts: [Str]) -> Statement {
  var listed = List<Address>()
  for text in texts {
    address = addresses.parse_address(text) else return :unreadable("{text} isn't an IP address")
    listed.push(address)
  }

  :gateway(listed)
}

// Whether the line's comment would start in the middle of a word.
fn cuts_a_word(line: Str) -> Bool {
  claim result == rules.has_touching_hash(line)
  claim result or rules.has_whole_words(line)

  hash = line.bytes.find('#') else return false
  if hash > 0 and not line[hash - 1].is_space() { return true }
  proof rules.cut_after_space_keeps_words(line, hash)
  false
}

// An editor may show what follows one of these as a line of its own, but here it would be lost in a
// comment or a customer's name.
table StrayBreak      | text: Str  | title: Str {
  vertical_tab        | "\u{b}"    | "a vertical tab"
  form_feed           | "\u{c}"    | "a form feed"
  carriage_return     | "\r"       | "CR"
  next_line           | "\u{85}"   | "U+0085"
  line_separator      | "\u{2028}" | "U+2028"
  paragraph_separator | "\u{2029}" | "U+2029"
}

fn stray_break_in(line: Str) -> StrayBreak? {
  StrayBreak.all.first_where(stray => line.contains(stray.text))
}

fn not_a_prefix(text: Str) -> Statement {
  :unreadable("{text} isn't a prefix, such as 10.20.0.0/16 or 2001:db8::/32")
}

table form_of(keyword: Str) -> Str {
  "tower"    => "tower NAME"
  "link"     => "link TOWER TOWER"
  "route"    => "route PREFIX via TOWER"
  "customer" => "customer PREFIX NAME"
  "gateway"  => "gateway ADDRESS"
  else       => "tower, link, route, customer or gateway"
}
