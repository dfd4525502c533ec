// Reads and prints addresses with Go's net/netip. netip.go answers the port.

import glue

// An IPv4 address is the low 32 bits of `low`.
pub data Bits { is_ipv6: Bool, high: u64, low: u64 }
  where is_ipv6 or (high == 0 and low <= 0xffff_ffff)

// A prefix with its host bits cleared, and whether any of them were set as it was written.
pub data Masked { first: Bits, length: u8, had_host_bits: Bool }
  where length <= if first.is_ipv6 { 128 } else { 32 }

pub port Netip {
  parse_prefix(text: Str) readonly -> Masked fails glue.LibraryError
  parse_address(text: Str) readonly -> Bits fails glue.LibraryError
  format_address(address: Bits) readonly -> Text
}
