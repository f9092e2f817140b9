// These tests call the real C library, apart from the answers that they set.

fn ends(text: Str) -> Text {
  Network { family, addresses } = read_network(text)
  "{write(family, addresses.low) else "?"} to {write(family, addresses.high) else "?"}"
}

const last_ipv6 = "ffff:ffff:ffff:ffff:ffff:ffff:ffff:ffff"

test "a prefix becomes a range" {
  expect ends("10.1.2.3") == "10.1.2.3 to 10.1.2.3"
  expect ends("10.1.2.3/32") == "10.1.2.3 to 10.1.2.3"
  expect ends("172.16.0.0/12") == "172.16.0.0 to 172.31.255.255"
  expect ends("0.0.0.0/0") == "0.0.0.0 to 255.255.255.255"
  expect ends("2001:DB8:0:0::/64") == "2001:db8:: to 2001:db8::ffff:ffff:ffff:ffff"
  expect ends("::1/128") == "::1 to ::1"
  expect ends("::/0") == ":: to {last_ipv6}"
  expect ends("::/1") == ":: to 7fff:ffff:ffff:ffff:ffff:ffff:ffff:ffff"
  expect ends("8000::/1") == "8000:: to {last_ipv6}"
}

test "an IPv4-mapped address is an IPv6 address" {
  expect read_network("::ffff:10.0.0.1").family == :ipv6
}

test "what inet_pton refuses is unreadable" {
  text = each("", "/8", "10.0.0", "10.0.0.256", "010.0.0.1", "printer", "fe80::1%eth0", "1::2::3")
  expect read_network(text) fails :not_an_address
}

test "a zero byte doesn't end an address early" {
  expect read_network("10.0.0.1\0junk") fails :not_an_address
}

test "a prefix length has to fit the family" {
  text = each("10.0.0.0/33", "::/129", "::/", "::/-1", "::/+1", "::/8/8", "::/99999999999999999999")
  expect read_network(text) fails :bad_length
}

test "bits beyond the prefix aren't guessed at" {
  text = each("10.0.0.1/8", "128.0.0.0/0", "::1/127", "8000::/0", "c000::/1")
  expect read_network(text) fails :has_host_bits
}

test "an address isn't believed unless the second parse agrees" {
  Inet.write.answer_next(each<Text?>(none, "10.0.0.2", "junk"))
  expect read_network("10.0.0.1") fails :unconfirmed
}

test "an address isn't written unless the second parse agrees" {
  Inet.write.answer_next("10.0.0.2")
  expect write(:ipv4, 0x0a00_0001) is none
}

test "the C side refuses the wrong number of bytes" {
  expect Inet.write(:v6, [1, 2, 3, 4]) is none
  expect Inet.write(:v4, []) is none
}

test "every address reads back as itself" (four: u32, six: i128) {
  expect read_network(write(:ipv4, four) else "").addresses == Span.only(four)
  expect read_network(write(:ipv6, six) else "").addresses == Span.only(six)
}

test "an IPv6 prefix holds the addresses that share its leading bits" {
  length = each(0..=128)
  var first = List.filled(16, u8(0)), last = List.filled(16, u8(0))
  for bit in 0..128 {
    mask = u8(0x80 >> (bit % 8))
    if bit < length and bit % 3 == 0 { first[bit / 8] |= mask }
    if bit >= length or bit % 3 == 0 { last[bit / 8] |= mask }
  }

  (low, high) = (Inet.write(:v6, first) else "", Inet.write(:v6, last) else "")
  expect ends("{low}/{length}") == "{low} to {high}"
}

test "a prefix is refused for any one bit that's set beyond it" {
  length = each(0..=128)
  for bit in 0..128 {
    var bytes = List.filled(16, u8(0))
    bytes[bit / 8] = u8(0x80 >> (bit % 8))
    text = "{Inet.write(:v6, bytes) else ""}/{length}"
    if bit < length {
      expect read_network(text) succeeds
    } else {
      expect read_network(text) fails :has_host_bits
    }
  }
}

test "an address of the wrong size isn't believed, even if the second parse agrees" {
  Inet.parse.answer_next([10, 0, 0])
  Inet.write.answer_next("10.0.0")
  Inet.parse.answer_next([10, 0, 0])
  expect read_network("10.0.0.1") fails :unconfirmed
}
