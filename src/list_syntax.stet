// The text of a list, which is one or more items that are joined by commas, and of a group, which
// gives a list a name:
//
//     group KIND NAME LIST
part of syntax

type Groups {
  by_name: Map<Text, Group> = Map(),
  defined: ProofOnly<List<Definition>> = proof_only([]),
}
  claim every name: Text {
    is_as_defined(@by_name.get(name), grammar.group_named(name, @defined))
  }

  claim every _, group in @by_name {
    every item in group.items { grammar.has_its_numbers(item.value, group.kind) }
  }

  claim are_defined(@by_name.values(), @defined)

spec fn are_defined(groups: [Group], definitions: [Definition]) -> Bool {
  opaque

  groups.size == definitions.size
    and every at, group in groups { grammar.defines(definitions[at], group) }
}

spec fn is_as_defined(group: Group?, definition: Definition?) -> Bool {
  some(kept) = group else return definition is none
  definition is some(given)
    and kept.kind == given.kind
    and grammar.words_of(kept.items) == given.words
}

spec fn Groups.has_address(self, item: Item) -> Bool {
  opaque

  any _, group in @by_name {
    group.kind == :addresses and any each in group.items { each.value == item }
  }
}

// Each address was read in this call, or else comes from a group.
spec fn are_vouched_for(items: [Frozen<Item>], groups: Groups) -> Bool {
  every item in items {
    groups.has_address(item.value) or grammar.names_hosts(item.word, item.meaning)
  }
}

spec fn adds_only_what_it_reads(before: Groups, after: Groups) -> Bool {
  every item: Item {
    if after.has_address(item) {
      before.has_address(item) or grammar.names_hosts(item.word, item.meaning)
    }
  }
}

fn is_name(word: Str) -> Bool {
  claim result == grammar.is_name(word)

  word.bytes.all(byte => byte.is_letter() or byte.is_digit() or byte is '-' | '_')
}

// Reads the words that come after "group".
fn Groups.define(edit self, line: Int, edit words: Words) {
  proved require words.at == 1
  spec expected = grammar.definition_of(old words.all, old @defined)
  claim succeeds == (expected is not none)
  claim if succeeds and expected is some(definition) { @defined == old @defined + [definition] }
  claim adds_only_what_it_reads(old self, self)

  kinds = "protocols, addresses or ports"
  kind_name = words.next(kinds)
  kind = Kind.from_name(kind_name) else fail unexpected(kind_name, kinds)

  name = words.next("a name")
  if not is_name(name) {
    fail unexpected(name, "a name of ASCII letters, digits, - and _")
  }

  if @by_name.has(name) {
    fail Complaint { message: "the group {quoted(name)} is already defined" }
  }

  list = words.next(kind.expected)
  items = read_list(list, kind, self)
  words.finish()
  @defined =
    proof_only(@defined + [Definition { name, kind, words: grammar.words_of(items), list }])
  @by_name[name] = Group {
    line,
    kind,
    name,
    own_words: own_words(list),
    inner_groups: group_names(list),
    items,
  }
}

fn own_words(list: Str) -> List<Text> {
  claim grammar.are_own_words(result, list)

  var words = Set<Text>()
  for part in list.split(',').list() {
    invariant every word in words {
      list.parts(',').has(word.bytes) and not word.starts_with("@")
    }

    if not part.starts_with("@") { words.add(part) }
  }

  words.into_list()
}

fn group_names(list: Str) -> List<Text> {
  claim grammar.are_group_names(result, list)

  var names = List<Text>()
  for at, part in list.split(',').list() {
    invariant names.map(name => name.bytes) == grammar.names_in(list.parts(',')[..at])

    if part.strip_prefix("@") is some(name) { names.push(name) }
  }

  names
}

spec fn are_read(items: [Frozen<Item>], kind: Kind, groups: Groups) -> Bool {
  (every item in items { grammar.has_its_numbers(item.value, kind) })
    and if kind == :addresses { are_vouched_for(items, groups) }
}

fn read_list(list: Str, kind: Kind, groups: Groups) -> List<Frozen<Item>> {
  claim succeeds == grammar.is_list(list, kind, groups.defined)
  claim if succeeds {
    grammar.are_items(result, grammar.words_in(list, kind, groups.defined))
  }

  claim if succeeds { are_read(result, kind, groups) }

  parts = list.split(',').list()
  var items = List<Frozen<Item>>()
  for at, part in parts {
    spec done = list.parts(',')[..at]

    invariant every each in done { grammar.opened(each, kind, groups.defined) is not none }
    invariant grammar.words_of(items) == grammar.all_opened(done, kind, groups.defined)
    invariant are_read(items, kind, groups)

    if part.is_empty() {
      fail Complaint { message: "{quoted(list)} has an empty item" }
    }

    items.append(open(part, kind, groups))
  }

  without_repeats(items)
}

// Returns the items that one part of a list stands for.
fn open(part: Str, kind: Kind, groups: Groups) -> List<Frozen<Item>> {
  proved require part.size > 0
  spec expected = grammar.opened(part, kind, groups.defined)
  claim succeeds == (expected is not none)
  claim if succeeds and expected is some(words) { grammar.words_of(result) == words }
  claim if succeeds { are_read(result, kind, groups) }

  name = part.strip_prefix("@") else return [Frozen.of(read_item(part, kind))]
  group = groups.by_name.get(name)
    else fail Complaint { message: "no earlier line defines the group {quoted(name)}" }
  if group.kind != kind {
    fail Complaint {
      message: "expected {kind.name}, but {quoted(name)} is a group of {group.kind.name}",
    }
  }

  group.items
}

fn without_repeats(items: [Frozen<Item>]) -> List<Frozen<Item>> {
  claim grammar.are_items(result, grammar.words_of(items))
  claim every item in result { items.has(item) }

  spec words = grammar.words_of(items)
  var seen = Set<Text>(), firsts = List<Frozen<Item>>()
  for at, item in items {
    invariant grammar.are_items(firsts, words[..at])
    invariant every word: Text { seen.has(word) == words[..at].has(word.bytes) }

    if seen.add(item.word) { firsts.push(item) }
  }

  firsts
}

fn read_item(word: Str, kind: Kind) -> Item {
  claim succeeds == grammar.is_item(word, kind)
  claim if succeeds {
    result.word == word and grammar.has_its_numbers(result, kind)
  }

  claim if succeeds and kind == :addresses { grammar.names_hosts(result.word, result.meaning) }

  meaning: Meaning = match kind {
    :protocols => :numbers(read_protocol(word) else fail unexpected(word, kind.expected))
    :addresses => read_hosts(word)
    :ports => :numbers(read_ports(word) else fail unexpected(word, kind.expected))
  }

  Item { word, meaning }
}

fn read_hosts(word: Str) -> Meaning {
  claim grammar.names_hosts(word, result)

  if word == "any" { return :all }
  :network(addresses.read_network(word) catch e {
    return :unreadable("{quoted(word)} {e.message}")
  })
}

fn read_protocol(word: Str) -> Span? {
  claim result == grammar.protocols_in(word)

  if word == "any" { return boxes.all_protocols }
  if Protocol.from_name(word) is some(named) { return Span.only(named.number) }
  Span.only(try u8.of(try word.parse_digits(10)))
}

fn read_ports(word: Str) -> Span? {
  claim result == grammar.ports_in(word)

  (first, last) = word.cut('-')
  low = try u16.of(try first.parse_digits(10))
  high = try u16.of(try (last else first).parse_digits(10))
  if low <= high { Span { low, high } } else { none }
}
