// The text of a list, which is one or more items that are joined by commas, and of a group, which
// gives a list a name:
//
//     group KIND NAME LIST
part of syntax

// Its own groups are already opened, and it has no word twice, so nesting can't multiply it.
type Group { kind: Kind, items: List<Frozen<Item>> }

type Groups {
  by_name: Map<Text, Group> = Map(),
  defined: ProofOnly<List<Definition>> = proof_only([]),
}
  claim every name: Text {
    is_as_defined(@by_name.get(name), grammar.group_named(name, @defined))
  }

spec fn is_as_defined(group: Group?, definition: Definition?) -> Bool {
  some(kept) = group else return definition is none
  definition is some(given)
    and kept.kind == given.kind
    and grammar.words_of(kept.items) == given.words
}

fn is_name(word: Str) -> Bool {
  claim result == grammar.is_name(word)

  word.bytes.all(byte => byte.is_letter() or byte.is_digit() or byte is '-' | '_')
}

// Reads the words that come after "group".
fn Groups.define(edit self, edit words: Words) {
  proved require words.at == 1
  spec expected = grammar.definition_of(old words.all, old @defined)
  claim succeeds == (expected is not none)
  claim if succeeds and expected is some(definition) { @defined == old @defined + [definition] }

  kinds = "protocols, addresses or ports"
  kind_name = words.next(kinds)
  kind = Kind.from_name(kind_name) else fail unexpected(kind_name, kinds)

  name = words.next("a name")
  if not is_name(name) {
    fail unexpected(name, "a name of ASCII letters, digits, - and _")
  }

  if @by_name.has(name) {
    fail Complaint { message: "the group {quoted(name)} is already defined" }
  }

  items = read_list(words.next(kind.expected), kind, self)
  words.finish()
  @defined = proof_only(@defined + [Definition { name, kind, words: grammar.words_of(items) }])
  @by_name[name] = Group { kind, items }
}

fn Groups.items_of(self, name: Str, kind: Kind) -> [Frozen<Item>] {
  from self

  group = @by_name.get(name)
    else fail Complaint { message: "no earlier line defines the group {quoted(name)}" }
  if group.kind != kind {
    fail Complaint {
      message: "expected {kind.name}, but {quoted(name)} is a group of {group.kind.name}",
    }
  }

  group.items
}

fn read_list(list: Str, kind: Kind, groups: Groups) -> List<Frozen<Item>> {
  claim succeeds == grammar.is_list(list, kind, groups.defined)
  claim if succeeds {
    grammar.are_items(result, grammar.words_in(list, kind, groups.defined))
  }

  var items = List<Frozen<Item>>()
  for word in list.split(',').list() {
    if word.is_empty() {
      fail Complaint { message: "{quoted(list)} has an empty item" }
    }

    if word.strip_prefix("@") is some(name) {
      items.extend(groups.items_of(name, kind))
    } else {
      items.push(Frozen.of(read_item(word, kind)))
    }
  }

  without_repeats(items)
}

fn without_repeats(items: [Frozen<Item>]) -> List<Frozen<Item>> {
  claim grammar.are_items(result, grammar.words_of(items))
  claim every item in result { items.has(item) }

  var seen = Set<Text>(), firsts = List<Frozen<Item>>()
  for item in items {
    if seen.add(item.word) { firsts.push(item) }
  }

  firsts
}

fn read_item(word: Str, kind: Kind) -> Item {
  claim succeeds == grammar.is_item(word, kind)
  claim if succeeds { result.word == word and grammar.is_read(result, kind) }

  meaning: Meaning = match kind {
    :protocols => :numbers(read_protocol(word) else fail unexpected(word, kind.expected))
    :addresses => read_hosts(word)
    :ports => :numbers(read_ports(word) else fail unexpected(word, kind.expected))
  }

  Item { word, meaning }
}

fn read_hosts(word: Str) -> Meaning {
  claim grammar.names_hosts(word, result)

  if word == "any" { return :all }
  :network(addresses.read_network(word) catch e {
    return :unreadable("{quoted(word)} {e.message}")
  })
}

fn read_protocol(word: Str) -> Span? {
  claim result == grammar.protocols_in(word)

  if word == "any" { return boxes.all_protocols }
  if Protocol.from_name(word) is some(named) { return Span.only(named.number) }
  Span.only(try u8.of(try word.parse_digits(10)))
}

fn read_ports(word: Str) -> Span? {
  claim result == grammar.ports_in(word)

  (first, last) = word.cut('-')
  low = try u16.of(try first.parse_digits(10))
  high = try u16.of(try (last else first).parse_digits(10))
  if low <= high { Span { low, high } } else { none }
}
