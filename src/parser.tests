import addr
import unicode
import ./addresses { Address, Prefix }
import ./helpers { parse_compact }
import ./network { Customer, Gateway, Link, Route, Tower }

const sample = """
  # Two towers.
  link hill lake

  tower hill
    gateway 192.0.2.1
    route 10.0.0.0/8 via lake  # lake is declared below
  tower lake
    customer 10.0.1.0/24 Lake View   School
  """

fn prefix(text: Str) -> Prefix {
  addresses.parse_prefix(text)?.prefix else panic("it's valid")
}

fn address(text: Str) -> Address { addresses.parse_address(text) else panic("it's valid") }

test "every kind of line is read" {
  text = each(sample, sample.replace("\n", "\r\n").replace("  ", "\t"), "\u{feff}{sample}\n")
  hill_routes: List<Route> = [
    Route { prefix: prefix("192.0.2.1/32"), target: :local(:gateway) },
    Route { prefix: prefix("10.0.0.0/8"), target: :neighbor(1) },
  ]
  block = prefix("10.0.1.0/24")
  var expected = Network([
    Tower { name: "hill", routes: hill_routes },
    Tower { name: "lake", routes: [Route { prefix: block, target: :local(:customer(0)) }] },
  ])
  expected.add_link(Link { one_end: 0, other_end: 1 })
  expected.customers = [Customer { name: "Lake View School", block, tower: 1 }]
  expected.gateways[:ipv4] = Gateway { tower: 0, addresses: [address("192.0.2.1")] }

  expect parse(text) == Parsed { network: expected, flags: [] }
}

test "a link that's written again, either way round, is kept as it was first written" {
  parsed = parse_compact("tower a;tower b;tower c;link b a;link a b;link a c;link b a")
  expect parsed.network.links
    == [Link { one_end: 1, other_end: 0 }, Link { one_end: 0, other_end: 2 }]
}

test "stray host bits and routes with no link are flagged, in the order of their lines" {
  parsed = parse("""
    tower a
      gateway 2001:db8::1
      route ::/0 via b
      customer 2001:db8:1::5/48 Ann
    tower b
      route 10.0.0.129/25 via c
    tower c
    link c b
    """)

  expect parsed.flags == [
    Flag { line: 3, slip: :no_link(0, 1) },
    Flag { line: 4, slip: :host_bits("2001:db8:1::5/48", prefix("2001:db8:1::/48")) },
    Flag { line: 6, slip: :host_bits("10.0.0.129/25", prefix("10.0.0.128/25")) },
  ]
  expect parsed.network.towers[1].routes[0].prefix == prefix("10.0.0.128/25")
}

fn refusal(text: Str) -> Text {
  _ = parse_compact(text) catch e { return "{e.line}: {e.message}" }
  "accepted"
}

test refusal {
  ""                                        => "accepted"
  "towr a"                                  => "1: expected tower, link, route, customer or gateway"
  "tower a b"                               => "1: expected tower NAME"
  "tower a;link a"                          => "2: expected link TOWER TOWER"
  "tower a;route ::/0 a"                    => "2: expected route PREFIX via TOWER"
  "tower a;customer ::/0"                   => "2: expected customer PREFIX NAME"
  "tower a;gateway"                         => "2: expected gateway ADDRESS"
  "link a b;towr b"                         => "2: expected tower, link, route, customer or gateway"
  "towr b;link a b"                         => "1: expected tower, link, route, customer or gateway"
  "tower a,b"                               => "1: a tower's name can't have a comma"
  "tower a;tower a"                         => "2: there's already a tower named a"
  "tower a;tower b;tower a"                 => "3: there's already a tower named a"
  "tower a;link a a"                        => "2: a can't be linked to itself"
  "tower a;link a A"                        => "2: there's no tower named A"
  "tower a;tower b;link a b;link b a"       => "accepted"
  "tower a;route ::/0 via b"                => "2: there's no tower named b"
  "route ::/0 via a;tower a"                => "1: this has to come after a tower line"
  "customer ::/0 Ann;tower a"               => "1: this has to come after a tower line"
  "gateway ::1;tower a"                     => "1: this has to come after a tower line"
  "tower a;route ::1 via a"                 => "2: ::1 isn't a prefix, such as 10.20.0.0/16 or 2001:db8::/32"
  "tower a;gateway ::1/128"                 => "2: ::1/128 isn't an IP address"
  "tower a;gateway ::1;tower b;gateway ::2" => "4: there's already an IPv6 gateway"
  "tower a;gateway ::1;customer 1.0.0.0/8 Bo" => "3: there's no IPv4 gateway to trace this block from"
}

test "a line can't hide behind a lone carriage return" {
  start = each("# towers", "customer ::/0 Ann")
  expect refusal("tower a;gateway ::1;{start}\rroute ::1/64 via a")
    == "3: a line has to end with LF or CR LF, not CR"
  expect refusal("tower a;gateway ::1;{start}\r\r;\rroute ::1/64 via a\r") == "accepted"
}

test "a form feed between pages hides nothing, and is accepted" {
  expect refusal("tower a\u{c};\u{c};\u{c}tower b") == "accepted"
}

// By Unicode's own tables, this is white space that doesn't just move along the line.
fn ends_a_line(char: Char) -> Bool {
  char.is_space() and char != '\t' and unicode.category(char) != :space_separator
}

fn expect_nothing_hidden_by(char: Char) {
  for start in ["# towers", "customer ::/0 Ann"] {
    text = "tower a\ngateway ::1\n{start}{char}tower b"
    if char == '#' and not start.has('#') {
      expect refusal(text) == "3: a # needs a space before it"
      continue
    }

    parsed = parse(text) catch e {
      expect ends_a_line(char) and char != '\n' and e.line == 3
      continue
    }

    has_second_tower = parsed.network.towers.size == 2
    expect has_second_tower == ends_a_line(char)
  }
}

test "what follows any line break is read or refused, and other characters are just text" {
  // This has all the control characters and the punctuation.
  for code in 0..0x3000 {
    expect_nothing_hidden_by(Char.of(u32(code)) else panic("it's below the surrogates"))
  }
}

test "no character of any kind hides a line" (char: Char) { expect_nothing_hidden_by(char) }

// Here a comment is found by its words: it starts with the first that begins with a #.
fn without_comment(line: Str) -> Text {
  words = line.words().list()
  words[..words.find_where(word => word.starts_with("#")) else words.size].join(" ")
}

test "wherever a # is put, it starts a comment between words, or the file is refused" {
  for at in 0..=sample.size {
    text = "{sample[..at]}#{sample[at..]}"
    bare = text.lines().map(line => without_comment(line)).join("\n")
    if bare.has('#') {
      expect refusal(text) != "accepted"
    } else {
      expect refusal(text) == refusal(bare)
      if refusal(bare) == "accepted" { expect parse(text) == parse(bare) }
    }
  }
}

test "a # that touches the last word of any kind of line is blamed on that line" {
  lines = ["link a b", "tower a", "customer ::/0 Ann", "route ::/0 via b", "tower b", "gateway ::1"]
  at = each(0..6)
  var marked = lines.map(line => "{line}")
  marked[at].add(each("#", "#2", "# a note #3"))
  expect refusal(marked.join(";")) == "{at + 1}: a # needs a space before it"
}

test "a cut word takes its turn among the bad lines" {
  expect refusal("tower a,b;tower c#") == "1: a tower's name can't have a comma"
  expect refusal("tower c#;tower a,b") == "1: a # needs a space before it"
  expect refusal("tower a;route ::/0 via b#2") == "2: a # needs a space before it"
}

test "only the white space that separates words may come before a comment" {
  expect refusal("tower a{each(" ", "\t")}#b#c") == "accepted"
  expect refusal("tower a\u{a0}#b") == "1: a # needs a space before it"
}

test "a gateway lists different addresses of one family, on one line" {
  expect refusal("tower a;gateway ::1 ::2 ::3;gateway 0.0.0.1 0.0.0.2") == "accepted"
  expect refusal("tower a;gateway ::1 ::2/128") == "2: ::2/128 isn't an IP address"
  expect refusal("tower a;gateway ::1 ::2;gateway ::3 ::4") == "3: there's already an IPv6 gateway"
  for mixed in ["::1 0.0.0.1", "1.2.3.4 1.2.3.5 ::ffff:1.2.3.4"] {
    expect refusal("tower a;gateway {mixed}") == "2: a gateway can't mix IPv4 and IPv6"
  }

  for repeated in ["1.2.3.4 1.2.3.5 1.2.3.5", "2001:db8::1 2001:db8::2 2001:DB8:0::1"] {
    expect refusal("tower a;gateway {repeated}") == "2: a gateway can't list an address twice"
  }
}

// The words of a name: prefixes of both families, with and without stray host bits, and near
// misses.
type Word =
  | plain
  | fraction(u8, u8)
  | bare(addr.Addr)
  | slashed(addr.Addr, length: u8)
  | masked(addr.Addr, length: u8)

fn spell(word: Word) -> Text {
  match word {
    :plain => "Ann"
    :fraction(above, below) => "{above}/{below}"
    :bare(spot) => "{spot}"
    :slashed(spot, length) => "{spot}/{length}"
    :masked(spot, length) => "{addr.parse_net_masked("{spot}/{length}")?.first else spot}/{length}"
  }
}

// This asks std's parser, and not Go's.
fn is_prefix(word: Str) -> Bool { word.has('/') and addr.parse_net_masked(word) is not none }

test "a customer is refused just when a word of its name is a prefix" (
  first: Word,
  others: List<Word>,
  comment: Word,
) {
  words = ([first] + others).map(word => spell(word))
  text = "tower a;gateway ::1;customer ::/0 {words.join(each(" ", "\t"))} # {spell(comment)}"
  expect refusal(text) == match words.first_where(word => is_prefix(word)) {
    some(word) => "3: {word} is a second block, and each block needs its own line"
    none => "accepted"
  }
}

const any_line: List<Text> = [
  "",
  "tower a",
  "tower b",
  "Tower b",
  "tower b,",
  "tower b#2",
  "link a b",
  "link b b",
  "route ::/0 via b",
  "customer ::/0 Ann",
  "customer ::/0 ::/1",
  "gateway ::1",
  "gateway ::1 ::1",
]

// What's wrong with one of those lines, whatever comes after it.
fn fault_below(above: [Text], line: Str) -> Str? {
  is_in_tower = above.has("tower a") or above.has("tower b")
  match line {
    "Tower b" => "expected tower, link, route, customer or gateway"
    "tower b," => "a tower's name can't have a comma"
    "tower b#2" => "a # needs a space before it"
    "link b b" => "b can't be linked to itself"
    "customer ::/0 ::/1" => "::/1 is a second block, and each block needs its own line"
    "tower a" if above.has(line) => "there's already a tower named a"
    "tower b" if above.has(line) => "there's already a tower named b"
    "" | "tower a" | "tower b" | "link a b" => none
    _ if not is_in_tower => "this has to come after a tower line"
    "gateway ::1 ::1" => "a gateway can't list an address twice"
    "gateway ::1" if above.has(line) => "there's already an IPv6 gateway"
    else => none
  }
}

fn expected_refusal(lines: [Text]) -> Text {
  for at, line in lines {
    if fault_below(lines[..at], line) is some(fault) { return "{at + 1}: {fault}" }
  }

  for at, line in lines {
    for word in line.words() {
      if word is "a" | "b" and not lines.has("tower {word}") {
        return "{at + 1}: there's no tower named {word}"
      }
    }
  }

  if lines.find("customer ::/0 Ann") is some(at) and not lines.has("gateway ::1") {
    return "{at + 1}: there's no IPv6 gateway to trace this block from"
  }

  "accepted"
}

test "every small file of good and bad lines is blamed on the right one, for the right reason" {
  set_time_limit(120s)
  count = any_line.size
  for number in 0..count.pow(4) {
    lines = List.filled_by(4, at => any_line[number / count.pow(at) % count])
    text = lines.join(";")
    expect (text, refusal(text)) == (text, expected_refusal(lines))
  }
}
