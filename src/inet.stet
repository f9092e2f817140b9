// The C library's inet_pton and inet_ntop. inet.c answers the port.

pub type Version = v4 | v6

pub port Inet {
  // Returns the address's 4 or 16 bytes in network order, or none if the text isn't an address.
  parse(version: Version, text: Str) readonly -> List<u8>?

  // Returns none if there aren't 4 or 16 bytes, as the version needs.
  write(version: Version, bytes: [u8]) readonly -> Text?
}
