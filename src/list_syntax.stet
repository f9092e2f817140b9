// The text of a list, which is one or more items that are joined by commas.
part of syntax

fn read_list(list: Str, kind: Kind) -> List<Frozen<Item>> {
  claim succeeds == grammar.is_list(list, kind)
  claim if succeeds {
    grammar.are_items(result, grammar.words_in(list))
      and every item in result { grammar.is_read(item.value, kind) }
  }

  var items = List<Frozen<Item>>()
  for word in list.split(',').list() {
    if word.is_empty() {
      fail Complaint { message: "{quoted(list)} has an empty item" }
    }

    items.push(Frozen.of(read_item(word, kind)))
  }

  without_repeats(items)
}

fn without_repeats(items: [Frozen<Item>]) -> List<Frozen<Item>> {
  claim grammar.are_items(result, grammar.words_of(items))
  claim every item in result { items.has(item) }

  var seen = Set<Text>(), firsts = List<Frozen<Item>>()
  for item in items {
    if seen.add(item.word) { firsts.push(item) }
  }

  firsts
}

fn read_item(word: Str, kind: Kind) -> Item {
  claim succeeds == grammar.is_item(word, kind)
  claim if succeeds { result.word == word and grammar.is_read(result, kind) }

  meaning: Meaning = match kind {
    :protocols => :numbers(read_protocol(word) else fail unexpected(word, kind.expected))
    :addresses => read_hosts(word)
    :ports => :numbers(read_ports(word) else fail unexpected(word, kind.expected))
  }

  Item { word, meaning }
}

fn read_hosts(word: Str) -> Meaning {
  claim grammar.names_hosts(word, result)

  if word == "any" { return :all }
  :network(addresses.read_network(word) catch e {
    return :unreadable("{quoted(word)} {e.message}")
  })
}

fn read_protocol(word: Str) -> Span? {
  claim result == grammar.protocols_in(word)

  if word == "any" { return boxes.all_protocols }
  if Protocol.from_name(word) is some(named) { return Span.only(named.number) }
  Span.only(try u8.of(try word.parse_digits(10)))
}

fn read_ports(word: Str) -> Span? {
  claim result == grammar.ports_in(word)

  (first, last) = word.cut('-')
  low = try u16.of(try first.parse_digits(10))
  high = try u16.of(try (last else first).parse_digits(10))
  if low <= high { Span { low, high } } else { none }
}
