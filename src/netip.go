// The Go side of netip.stet. stet adds its types and a main function to this package.
package main

import (
	"encoding/binary"
	"errors"
	"net/netip"
)

func ParsePrefix(text string) (Slashed, error) {
	prefix, err := netip.ParsePrefix(text)
	if err != nil {
		return Slashed{}, err
	}
	return Slashed{Address: bitsOf(prefix.Addr()), Length: uint8(prefix.Bits())}, nil
}

func ParseAddress(text string) (Bits, error) {
	address, err := netip.ParseAddr(text)
	if err != nil {
		return Bits{}, err
	}
	// No prefix contains an address that has a zone, so it could never be routed.
	if address.Zone() != "" {
		return Bits{}, errors.New("the address has a zone")
	}
	return bitsOf(address), nil
}

func FormatAddress(address Bits) string {
	var bytes [16]byte
	binary.BigEndian.PutUint64(bytes[:8], address.High)
	binary.BigEndian.PutUint64(bytes[8:], address.Low)
	if address.IsIpv6 {
		return netip.AddrFrom16(bytes).String()
	}
	return netip.AddrFrom4([4]byte(bytes[12:])).String()
}

func bitsOf(address netip.Addr) Bits {
	bytes := address.As16()
	if address.Is4() {
		return Bits{Low: uint64(binary.BigEndian.Uint32(bytes[12:]))}
	}
	return Bits{
		IsIpv6: true,
		High:   binary.BigEndian.Uint64(bytes[:8]),
		Low:    binary.BigEndian.Uint64(bytes[8:]),
	}
}
