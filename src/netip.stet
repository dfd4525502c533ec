// Reads and prints addresses with Go's net/netip. netip.go answers the port.

import glue

// An IPv4 address is the low 32 bits of `low`.
pub data Bits { is_ipv6: Bool, high: u64, low: u64 }
  where is_ipv6 or (high == 0 and low <= 0xffff_ffff)

// What's on each side of a prefix's slash. Any stray host bits are still set.
pub data Slashed { address: Bits, length: u8 }
  where length <= if address.is_ipv6 { 128 } else { 32 }

pub port Netip {
  parse_prefix(text: Str) readonly -> Slashed fails glue.LibraryError
  parse_address(text: Str) readonly -> Bits fails glue.LibraryError
  format_address(address: Bits) readonly -> Text
}
