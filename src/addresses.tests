// These tests call the real Go code.
import addr

fn described(text: Str) -> Text {
  written = parse_prefix(text) else return "refused"
  prefix = written.prefix
  flag = if written.has_host_bits { ", stray bits" } else { "" }
  "{format_prefix(prefix)} to {format_address(prefix.family, prefix.last)}{flag}"
}

test described {
  "10.1.2.0/24"         => "10.1.2.0/24 to 10.1.2.255"
  "10.1.2.77/26"        => "10.1.2.64/26 to 10.1.2.127, stray bits"
  "0.0.0.0/0"           => "0.0.0.0/0 to 255.255.255.255"
  "0.0.0.1/0"           => "0.0.0.0/0 to 255.255.255.255, stray bits"
  "255.255.255.255/32"  => "255.255.255.255/32 to 255.255.255.255"
  "::/0"                => "::/0 to ffff:ffff:ffff:ffff:ffff:ffff:ffff:ffff"
  "7fff::/1"            => "::/1 to 7fff:ffff:ffff:ffff:ffff:ffff:ffff:ffff, stray bits"
  "8000::/1"            => "8000::/1 to ffff:ffff:ffff:ffff:ffff:ffff:ffff:ffff"
  "1:0:0:1::/63"        => "1::/63 to 1::1:ffff:ffff:ffff:ffff, stray bits"
  "1:0:0:1::1/64"       => "1:0:0:1::/64 to 1::1:ffff:ffff:ffff:ffff, stray bits"
  "1::8000:0:0:0/65"    => "1::8000:0:0:0/65 to 1::ffff:ffff:ffff:ffff"
  "2001:DB8:0::1/126"   => "2001:db8::/126 to 2001:db8::3, stray bits"
  "::ffff:10.0.0.0/120" => "::ffff:10.0.0.0/120 to ::ffff:10.0.0.255"
  "10.1.2.0"            => "refused"
  "10.1.2.0/33"         => "refused"
  "10.01.2.0/24"        => "refused"
  "10.1.256.0/24"       => "refused"
  "fe80::%wlan0/64"     => "refused"
  ""                    => "refused"
}

test "an address has no length and no zone" {
  expect parse_address(each("10.0.0.1/32", "fe80::1%wlan0", "nairobi", "")) is none
  expect parse_address("10.0.0.1")?.alone() == parse_prefix("10.0.0.1/32")?.prefix
  expect parse_address("2001:db8::1")?.alone() == parse_prefix("2001:db8::1/128")?.prefix
}

fn read_back(address: addr.Addr) -> Address { parse_address("{address}") else panic("it's valid") }

test "prefixes agree with std's own parser" (address: addr.Addr, any_length: u8) {
  length = Int(any_length) % (read_back(address).family.width + 1)
  expected = addr.parse_net_masked("{address}/{length}") else panic("it's valid")
  written = parse_prefix("{address}/{length}") else panic("it's valid")
  expect written.prefix.first == read_back(expected.first).position
  expect written.prefix.last == read_back(expected.last()).position
  expect written.prefix.length == length
  expect written.has_host_bits == (address != expected.first)
}

test "positions keep the order of addresses, and print back" (a: addr.Addr, b: addr.Addr) {
  (left, right) = (read_back(a), read_back(b))
  expect addr.parse(format_address(left.family, left.position)) == a
  if left.family == right.family { expect (left.position < right.position) == a.is_before(b) }
}
