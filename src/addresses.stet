// Reads and writes addresses through the C library. No answer of its is believed until the bytes
// have been written as text, and parsed again to the same bytes.
import u128 { U128 }
import ./boxes { Family }
import ./inet { Inet, Version }
import ./spans { Span }

pub table Problem | message: Str {
  not_an_address  | "isn't an IPv4 or IPv6 address"
  unconfirmed     | "wasn't the same address when it was written back and parsed again"
  bad_length      | "needs a prefix length from 0 to 32 for IPv4, or to 128 for IPv6"
  has_host_bits   | "has bits set beyond its prefix, so it may mean a host or a network"
}

pub data Network { family: Family, addresses: Span } where family.addresses().contains(addresses)

spec fn bit_count(family: Family) -> Int {
  if family == :ipv4 { 32 } else { 128 }
}

// The number that an address's bits spell.
spec fn unsigned(family: Family, address: i128) -> Int { address - family.lowest }

// These are the address's bytes, in network order.
spec fn has_bytes(family: Family, address: i128, bytes: [u8]) -> Bool {
  8 * bytes.size == bit_count(family) and big_endian(bytes) == unsigned(family, address)
}

// The span holds just the addresses that differ from `number` only in their last `host_bits` bits.
spec fn is_block(span: Span, family: Family, number: Int, host_bits: Int) -> Bool {
  host_bits >= 0 and every address: i128 {
    span.has(address)
      == (family.addresses().has(address)
        and unsigned(family, address) / (1 << host_bits) == number / (1 << host_bits))
  }
}

// inet_pton has been given this text, and made these bytes of it.
spec fn was_parsed(family: Family, text: [u8], bytes: [u8]) -> Bool {
  any Inet.parse(asked_version, asked) returned some(answer) {
    asked_version == version(family) and asked.bytes == text and answer == bytes
  }
}

// inet_ntop has written the bytes as this text, and inet_pton has made the same bytes of that.
spec fn was_confirmed(family: Family, bytes: [u8], text: [u8]) -> Bool {
  was_parsed(family, text, bytes)
    and any Inet.write(asked_version, asked) returned some(answer) {
      asked_version == version(family) and asked == bytes and answer.bytes == text
    }
}

// inet_ntop has been given these bytes, and wrote nothing, or text that didn't parse to them again.
spec fn was_unconfirmed(family: Family, bytes: [u8]) -> Bool {
  any Inet.write(asked_version, asked) returned answer {
    asked_version == version(family)
      and asked == bytes
      and (answer is none or (answer is some(text) and was_parsed_otherwise(family, text, bytes)))
  }
}

// inet_pton has been given this text, and refused it or made other bytes of it.
spec fn was_parsed_otherwise(family: Family, text: [u8], bytes: [u8]) -> Bool {
  any Inet.parse(asked_version, asked) returned answer {
    asked_version == version(family) and asked.bytes == text and answer != bytes
  }
}

spec fn family_of(text: [u8]) -> Family {
  if text.cut('/').0.has(':') { :ipv6 } else { :ipv4 }
}

// How many bits the text's prefix length leaves free, or none if that isn't a length.
spec fn host_bits_of(text: [u8]) -> Int? {
  bits = bit_count(family_of(text))
  digits = text.cut('/').1 else return 0
  length = try digits.parse_digits(10)
  if length <= bits { bits - length } else { none }
}

// The network is the one that the text names, if inet_pton makes these bytes of its address.
spec fn is_named(network: Network, text: [u8], bytes: [u8]) -> Bool {
  network.family == family_of(text)
    and 8 * bytes.size == bit_count(network.family)
    and host_bits_of(text) is some(host_bits)
    and is_block(network.addresses, network.family, big_endian(bytes), host_bits)
    and big_endian(bytes) == unsigned(network.family, network.addresses.low)
}

// inet_pton has parsed the text's address, a second parse has agreed, and this is its network.
pub spec fn was_read(text: [u8], network: Network) -> Bool {
  any Inet.write(_, bytes) returned some(written) {
    was_parsed(network.family, text.cut('/').0, bytes)
      and was_confirmed(network.family, bytes, written)
      and is_named(network, text, bytes)
  }
}

// Reads an address, with or without a prefix length, such as "10.0.0.0/8" or "::1".
pub fn read_network(text: Str) -> Network {
  claim if succeeds { was_read(text, result) }

  // An address is only refused for the reason that's given.
  claim if fails :not_an_address {
    any Inet.parse(asked_version, asked) returned none {
      asked_version == version(family_of(text)) and asked.bytes == text.bytes.cut('/').0
    }
  }

  claim if fails :unconfirmed {
    any confirmed_text(_, bytes) returned written {
      was_parsed(family_of(text), text.bytes.cut('/').0, bytes)
        and (written is none or 8 * bytes.size != bit_count(family_of(text)))
    }
  }

  claim if fails :bad_length { host_bits_of(text) is none }
  claim if fails :has_host_bits {
    any Inet.parse returned some(bytes) {
      host_bits_of(text) is some(host_bits) and big_endian(bytes) % (1 << host_bits) != 0
    }
  }

  (address, digits) = text.cut('/')
  family: Family = if address.has(':') { :ipv6 } else { :ipv4 }
  bytes = Inet.parse(version(family), address) else fail Problem.not_an_address
  _ = confirmed_text(family, bytes) else fail Problem.unconfirmed
  first = to_number(family, bytes) else fail Problem.unconfirmed

  some(written_length) = digits else return Network { family, addresses: Span.only(first) }
  length = written_length.parse_digits(10) else fail Problem.bad_length
  bits = 8 * bytes.size
  if length > bits { fail Problem.bad_length }
  addresses = block(family, first, bits - Int(length)) else fail Problem.has_host_bits
  Network { family, addresses }
}

// The text is what inet_ntop made of the address, and it has parsed to that address again.
pub spec fn was_written(family: Family, address: i128, text: [u8]) -> Bool {
  any Inet.write(_, bytes) returned some(_) {
    has_bytes(family, address, bytes) and was_confirmed(family, bytes, text)
  }
}

// The C library has been asked to write this address, and the second parse has failed.
pub spec fn failed_second_parse(family: Family, address: i128) -> Bool {
  any Inet.write(_, bytes) returned _ {
    has_bytes(family, address, bytes) and was_unconfirmed(family, bytes)
  }
}

// Returns the address as inet_ntop writes it, or none if that doesn't parse to the same address.
pub fn write(family: Family, address: i128) -> Text? {
  proved require family.addresses().has(address)
  claim if result is some(text) { was_written(family, address, text) }
  claim if result is none { failed_second_parse(family, address) }

  confirmed_text(family, to_bytes(family, address))
}

fn confirmed_text(family: Family, bytes: [u8]) -> Text? {
  claim if result is some(text) { was_confirmed(family, bytes, text) }
  claim if result is none { was_unconfirmed(family, bytes) }

  text = try Inet.write(version(family), bytes)
  again = try Inet.parse(version(family), text)
  if again == bytes { text } else { none }
}

// Returns the 2^host_bits addresses from `first`, or none if no prefix starts there.
fn block(family: Family, first: i128, host_bits: Int) -> Span? {
  proved require family.addresses().has(first) and 0 <= host_bits <= bit_count(family)
  claim (result is not none) == (unsigned(family, first) % (1 << host_bits) == 0)
  claim if result is some(span) { is_block(span, family, unsigned(family, first), host_bits) }

  // Only ::/0 has too many addresses for the shifts below.
  if host_bits == 128 {
    return if first == family.lowest { family.addresses() } else { none }
  }

  proof shifting_finds_host_bits(family, first, host_bits)
  if first >> host_bits << host_bits != first { return none }
  proof block_of_numbers(unsigned(family, first), host_bits, bit_count(family))
  proof shift_of_sum(host_bits, 127 - host_bits)
  Span { low: first, high: first + (i128.max_value() >> (127 - host_bits)) }
}

// An IPv6 address is kept less 2^127, which changes none of its lower bits.
proof fn shifting_finds_host_bits(family: Family, first: i128, host_bits: Int) {
  require family.addresses().has(first), 0 <= host_bits < 128
  claim (first >> host_bits << host_bits == first)
    == (unsigned(family, first) % (1 << host_bits) == 0)

  spec size = 1 << host_bits
  spec blocks_below_zero = if family == :ipv4 { 0 } else { 1 << (127 - host_bits) }
  spec quotient = first >> host_bits

  // The offset is a whole number of blocks, so taking it away leaves the remainder as it was.
  prove blocks_below_zero * size == -family.lowest
  index_splits(quotient + blocks_below_zero, first - quotient * size, size)
}

// The 2^host_bits numbers from a multiple of that are those with its leading bits, and they all
// fit.
proof fn block_of_numbers(first: Int, host_bits: Int, bits: Int) {
  require 0 <= host_bits <= bits, 0 <= first < 1 << bits, first % (1 << host_bits) == 0
  claim first + (1 << host_bits) <= 1 << bits
  claim every number in 0..1 << bits {
    (first <= number < first + (1 << host_bits))
      == (number / (1 << host_bits) == first / (1 << host_bits))
  }
}

table version(family: Family) -> Version {
  :ipv4 => :v4
  :ipv6 => :v6
}

// Flipping an IPv6 address's top bit takes 2^127 from it, as Family describes.
const top_bit: u64 = 1 << 63

// Returns none if there's the wrong number of bytes.
fn to_number(family: Family, bytes: [u8]) -> i128? {
  claim (result is not none) == (8 * bytes.size == bit_count(family))
  claim if result is some(address) {
    family.addresses().has(address) and has_bytes(family, address, bytes)
  }

  match family {
    :ipv4 if bytes.size == 4 => i128(try bytes.be32(0))
    :ipv6 if bytes.size == 16 => {
      U128 { high: (try bytes.be64(0)) ^ top_bit, low: try bytes.be64(8) }.wrap_to_i128()
    }
    else => none
  }
}

fn to_bytes(family: Family, address: i128) -> List<u8> {
  claim if family.addresses().has(address) { has_bytes(family, address, result) }

  var bytes = List<u8>()
  match family {
    :ipv4 => bytes.put_be32(u32(address))
    :ipv6 => {
      bits = u128.wrap(address)
      bytes.put_be64(bits.high ^ top_bit)
      bytes.put_be64(bits.low)
    }
  }

  bytes
}
