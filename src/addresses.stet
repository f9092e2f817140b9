// Reads and writes addresses through the C library. No answer of its is believed until the bytes
// have been written as text, and parsed again to the same bytes.
import u128 { U128 }
import ./boxes { Family, Span }
import ./inet { Inet, Version }

pub table Problem | message: Str {
  not_an_address  | "isn't an IPv4 or IPv6 address"
  unconfirmed     | "wasn't the same address when it was written back and parsed again"
  bad_length      | "needs a prefix length from 0 to 32 for IPv4, or to 128 for IPv6"
  has_host_bits   | "has bits set beyond its prefix, so it may mean a host or a network"
}

pub data Network { family: Family, addresses: Span } where family.addresses().contains(addresses)

// Reads an address, with or without a prefix length, such as "10.0.0.0/8" or "::1".
pub fn read_network(text: Str) -> Network {
  (address, digits) = text.cut('/')
  family: Family = if address.has(':') { :ipv6 } else { :ipv4 }
  bytes = Inet.parse(version(family), address) else fail Problem.not_an_address
  _ = confirmed_text(family, bytes) else fail Problem.unconfirmed
  first = to_number(family, bytes) else fail Problem.unconfirmed

  some(written_length) = digits else return Network { family, addresses: Span.only(first) }
  length = written_length.parse_digits(10) else fail Problem.bad_length
  bits = 8 * bytes.size
  if length > bits { fail Problem.bad_length }
  addresses = block(family, first, bits - Int(length)) else fail Problem.has_host_bits
  Network { family, addresses }
}

// Returns the address as inet_ntop writes it, or none if that doesn't parse to the same address.
pub fn write(family: Family, address: i128) -> Text? {
  confirmed_text(family, to_bytes(family, address))
}

fn confirmed_text(family: Family, bytes: [u8]) -> Text? {
  text = try Inet.write(version(family), bytes)
  again = try Inet.parse(version(family), text)
  if again == bytes { text } else { none }
}

// Returns the 2^host_bits addresses from `first`, or none if no prefix starts there.
fn block(family: Family, first: i128, host_bits: Int) -> Span? {
  // Only ::/0 has too many addresses for the mask below.
  if host_bits == 128 {
    return if first == family.lowest { family.addresses() } else { none }
  }

  host_mask = i128.max_value() >> (127 - host_bits)
  if (first & host_mask) != 0 { return none }
  Span { low: first, high: first | host_mask }
}

table version(family: Family) -> Version {
  :ipv4 => :v4
  :ipv6 => :v6
}

// Flipping an IPv6 address's top bit takes 2^127 from it, as Family describes.
const top_bit: u64 = 1 << 63

// Returns none if there's the wrong number of bytes.
fn to_number(family: Family, bytes: [u8]) -> i128? {
  match family {
    :ipv4 if bytes.size == 4 => i128(try bytes.be32(0))
    :ipv6 if bytes.size == 16 => {
      U128 { high: (try bytes.be64(0)) ^ top_bit, low: try bytes.be64(8) }.wrap_to_i128()
    }
    else => none
  }
}

fn to_bytes(family: Family, address: i128) -> List<u8> {
  var bytes = List<u8>()
  match family {
    :ipv4 => bytes.put_be32(u32(address))
    :ipv6 => {
      bits = u128.wrap(address)
      bytes.put_be64(bits.high ^ top_bit)
      bytes.put_be64(bits.low)
    }
  }

  bytes
}
