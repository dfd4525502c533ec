// IPv4 and IPv6 addresses as numbers, so that a prefix is just a range of them.

import glue
import u128 { U128 }
import ./netip { Bits, Netip }

pub table Family | title: Str | width: Int {
  ipv4           | "IPv4"     | 32
  ipv6           | "IPv6"     | 128
}

// An address's place in its family's order. An IPv6 address doesn't fit in an i128 as it is, so
// every address is moved down by 2^127.
pub type Position = i128

pub data Address { family: Family, position: Position }

pub data Prefix { family: Family, first: Position, last: Position, length: u8 } where first <= last

// A prefix as someone wrote it. Any stray host bits are cleared in `prefix`.
pub data Written { prefix: Prefix, has_host_bits: Bool }

pub fn parse_address(text: Str) -> Address? {
  bits = Netip.parse_address(text) catch glue.LibraryError(_) { return none }
  Address { family: family_of(bits), position: position_of(number_of(bits)) }
}

pub fn parse_prefix(text: Str) -> Written? {
  masked = Netip.parse_prefix(text) catch glue.LibraryError(_) { return none }
  family = family_of(masked.first)
  first = number_of(masked.first)
  host_mask = u128.max_value.shl(family.width - masked.length).bit_not()
  prefix = Prefix {
    family,
    first: position_of(first),
    last: position_of(first.bit_or(host_mask)),
    length: masked.length,
  }

  Written { prefix, has_host_bits: masked.had_host_bits }
}

// The prefix that holds only this address.
pub fn Address.alone(self) -> Prefix {
  Prefix { family: @family, first: @position, last: @position, length: u8(@family.width) }
}

pub fn format_address(family: Family, position: Position) -> Text {
  number = u128.wrap(position).bit_xor(top_bit)
  Netip.format_address(Bits { is_ipv6: family == :ipv6, high: number.high, low: number.low })
}

pub fn format_prefix(prefix: Prefix) -> Text {
  "{format_address(prefix.family, prefix.first)}/{prefix.length}"
}

const top_bit = U128 { high: 0x8000_0000_0000_0000 }

fn position_of(number: U128) -> Position { number.bit_xor(top_bit).wrap_to_i128() }
fn number_of(bits: Bits) -> U128 { U128 { high: bits.high, low: bits.low } }

fn family_of(bits: Bits) -> Family {
  if bits.is_ipv6 { :ipv6 } else { :ipv4 }
}
