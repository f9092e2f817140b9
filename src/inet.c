// The C side of inet.stet.
#include <arpa/inet.h>
#include <string.h>
#include "stet.h"

static int address_family(Version version) { return version == Version_v4 ? AF_INET : AF_INET6; }

static size_t address_size(Version version) {
  return version == Version_v4 ? sizeof(struct in_addr) : sizeof(struct in6_addr);
}

static BytesOrNone inet_parse(Version version, Text text) {
  // inet_pton would stop at a zero byte, and accept whatever came before it.
  if (strlen(text.data) != text.size) return (BytesOrNone){.is_some = false};

  struct in6_addr address;  // This has room for either version.
  if (inet_pton(address_family(version), text.data, &address) != 1) return (BytesOrNone){.is_some = false};
  return (BytesOrNone){.is_some = true, .value = stet_bytes(&address, address_size(version))};
}

static TextOrNone inet_write(Version version, Bytes bytes) {
  if (bytes.size != address_size(version)) return (TextOrNone){.is_some = false};

  struct in6_addr address;  // The bytes are copied, since they needn't be aligned.
  memcpy(&address, bytes.data, bytes.size);
  char text[INET6_ADDRSTRLEN];
  if (!inet_ntop(address_family(version), &address, text, sizeof text)) return (TextOrNone){.is_some = false};
  return (TextOrNone){.is_some = true, .value = stet_string(text)};
}
