// IPv4 and IPv6 addresses as numbers, so that a prefix is just a range of them.

import glue
import u128 { U128 }
import ./netip { Bits, Netip, Slashed }

pub table Family | title: Str | width: Int {
  ipv4           | "IPv4"     | 32
  ipv6           | "IPv6"     | 128
}

// An address's place in its family's order. An IPv6 address doesn't fit in an i128 as it is, so
// every address is moved down by 2^127.
pub type Position = i128

// The address as its family counts them, from 0.
pub spec fn number_at(position: Position) -> Int { position + (1 << 127) }

pub type Address { pub readonly family: Family, pub readonly position: Position }
  claim number_at(@position) < 1 << @family.width

// Routes are ranked by `length` and matched by `first` and `last`, so the three have to agree.
pub type Prefix {
  pub readonly family: Family,
  pub readonly first: Position,
  pub readonly last: Position,
  pub readonly length: u8,
} where first <= last
  claim is_block(@family.width, number_at(@first), number_at(@last), @length)

// These are the lowest and the highest of the numbers that share their first `length` bits.
spec fn is_block(width: Int, first: Int, last: Int, length: Int) -> Bool {
  opaque
  if not 0 <= length <= width { return false }
  size = 1 << (width - length)
  first % size == 0 and last == first + size - 1 and last < 1 << width
}

// A prefix as someone wrote it. Any stray host bits are cleared in `prefix`.
pub data Written { prefix: Prefix, has_host_bits: Bool }

// Go knows this address by these bits.
pub spec fn are_bits_of(bits: Bits, family: Family, position: Position) -> Bool {
  (family == :ipv6) == bits.is_ipv6 and number_at(position) == (bits.high << 64) + bits.low
}

// Go was asked about this very text, and this is what its answer means.
pub spec fn Address.was_read_from(self, text: [u8]) -> Bool {
  any Netip.parse_address(asked) returned bits {
    asked == text and are_bits_of(bits, @family, @position)
  }
}

pub spec fn Written.was_read_from(self, text: [u8]) -> Bool {
  any Netip.parse_prefix(asked) returned slashed { asked == text and @is_spelled(slashed) }
}

// Every prefix has a slash, and Go was asked about any text that has one.
pub spec fn is_no_prefix(text: [u8]) -> Bool {
  not text.has('/') or any Netip.parse_prefix(asked) failed _ { asked == text }
}

pub fn parse_address(text: Str) -> Address? {
  claim if result is some(address) { address.was_read_from(text) }

  bits = Netip.parse_address(text) catch glue.LibraryError(_) { return none }
  address_of(bits)
}

pub fn parse_prefix(text: Str) -> Written? {
  claim if result is some(written) { written.was_read_from(text) }
  claim if result is none { is_no_prefix(text) }

  // This spares a call to Go for most words of a customer's name.
  if not text.has('/') { return none }
  slashed = Netip.parse_prefix(text) catch glue.LibraryError(_) { return none }
  written_of(slashed)
}

fn address_of(bits: Bits) -> Address {
  claim are_bits_of(bits, result.family, result.position)

  position = position_of(U128 { high: bits.high, low: bits.low })
  Address { family: if bits.is_ipv6 { :ipv6 } else { :ipv4 }, position }
}

// The prefix has the written length and holds the written address. It has stray host bits when any
// bit after that length is set.
spec fn Written.is_spelled(self, slashed: Slashed) -> Bool {
  number = (slashed.address.high << 64) + slashed.address.low
  (@prefix.family == :ipv6) == slashed.address.is_ipv6
    and @prefix.length == slashed.length
    and number_at(@prefix.first) <= number <= number_at(@prefix.last)
    and @has_host_bits == (number % (1 << (@prefix.family.width - slashed.length)) != 0)
}

fn written_of(slashed: Slashed) -> Written {
  claim result.is_spelled(slashed)

  address = address_of(slashed.address)
  prefix = address.masked(slashed.length)
  Written { prefix, has_host_bits: address.position != prefix.first }
}

// The prefix of this length that holds the address.
fn Address.masked(self, length: u8) -> Prefix {
  require length <= @family.width
  claim result.family == @family, result.length == length
  claim result.first == @position - number_at(@position) % (1 << (@family.width - length))
  claim result.first <= @position <= result.last

  host_bits = @family.width - length
  first = clear_low_bits(number_of(@position), host_bits)
  proof block_fits(@family.width, number_at(@position), length)
  last = first.checked_add(low_bits(host_bits)) else panic("a block ends inside its family")
  Prefix { family: @family, first: position_of(first), last: position_of(last), length }
}

fn clear_low_bits(number: U128, count: Int) -> U128 {
  require 0 <= count <= 128
  claim result.value() == number.value() - number.value() % (1 << count)

  if count == 128 { return u128.zero }
  if count >= 64 {
    return U128 { high: number.high - number.high % (u64(1) << (count - 64)) }
  }

  U128 { high: number.high, low: number.low - number.low % (u64(1) << count) }
}

fn low_bits(count: Int) -> U128 {
  require 0 <= count <= 128
  claim result.value() == (1 << count) - 1 by { cases count }

  u128.max_value.shr(128 - count)
}

proof fn block_fits(width: Int, number: Int, length: Int) {
  require 0 <= length <= width, 0 <= number < 1 << width

  spec size = 1 << (width - length)
  spec first = number - number % size
  claim is_block(width, first, first + size - 1, length), first + size <= 1 << width
}

// The prefix that holds only this address.
pub fn Address.alone(self) -> Prefix {
  claim result.family == @family, result.first == @position, result.last == @position

  @masked(u8(@family.width))
}

pub fn Prefix.has(self, address: Address) -> Bool {
  address.family == @family and @first <= address.position <= @last
}

// A prefix holds just the addresses that begin with the same `length` bits as its first.
pub proof fn holds_by_leading_bits(prefix: Prefix, position: Position) {
  spec host_bits = prefix.family.width - prefix.length
  claim host_bits >= 0
  claim (prefix.first <= position <= prefix.last)
    == (number_at(position) >> host_bits == number_at(prefix.first) >> host_bits)
}

// Of two prefixes that hold an address, the longer one lies inside the other, so the longest match
// is the most specific one.
pub proof fn longer_is_inside(long: Prefix, short: Prefix, position: Position) {
  require long.family == short.family, long.length >= short.length
  require long.first <= position <= long.last, short.first <= position <= short.last
  claim short.first <= long.first, long.last <= short.last
  claim (long.length == short.length) == (long.first == short.first and long.last == short.last)

  width = long.family.width
  blocks_nest(
    number_at(long.first),
    1 << (width - long.length),
    number_at(short.first),
    1 << (long.length - short.length),
    number_at(position),
  )
}

// A small block that starts at a multiple of its size can't straddle the edge of a block that's
// `times` as large.
proof fn blocks_nest(small: Int, size: Int, large: Int, times: Int, shared: Int) {
  require size > 0,
    times > 0,
    small >= 0,
    large >= 0,
    small % size == 0,
    large % (size * times) == 0
  require small <= shared < small + size, large <= shared < large + size * times
  claim large <= small, small + size <= large + size * times

  small_start = small / size
  large_start = large / (size * times) * times

  // Counted in small blocks, both start at whole numbers.
  prove small == small_start * size, large == large_start * size
  prove large_start <= small_start < large_start + times
}

pub fn format_address(family: Family, position: Position) -> Text {
  claim any Netip.format_address(bits) returned text {
    are_bits_of(bits, family, position) and text == result
  }

  number = number_of(position)
  Netip.format_address(Bits { is_ipv6: family == :ipv6, high: number.high, low: number.low })
}

pub fn format_prefix(prefix: Prefix) -> Text {
  "{format_address(prefix.family, prefix.first)}/{prefix.length}"
}

const top_bit = U128 { high: 0x8000_0000_0000_0000 }

fn position_of(number: U128) -> Position {
  claim number_at(result) == number.value()

  number.bit_xor(top_bit).wrap_to_i128()
}

fn number_of(position: Position) -> U128 {
  claim result.value() == number_at(position)

  u128.wrap(position).bit_xor(top_bit)
}
