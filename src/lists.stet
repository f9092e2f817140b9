// What a rule says of one field of a packet, and the numbers that this stands for.
import ./addresses { Network }
import ./boxes { Family, Field, Packet }
import ./number_sets { NumberSet, is_in }
import ./spans { Span }

// What a list is a list of.
pub table Kind | expected: Str {
  protocols    | "any, a protocol's name or a number from 0 to 255"
  addresses    | "an address"
  ports        | "a port or a range LOW-HIGH, from 0 to 65535"
}

// One word of a list, as it's written.
pub data Item { word: Text, meaning: Meaning }
pub type Meaning = all | numbers(Span) | network(Network) | unreadable(problem: Text)

pub data Selection {
  items: List<Frozen<Item>>,
  groups: List<Text> = [],  // the names that were opened to get those items
  exceptions: List<Frozen<Item>> = [],
  excepted_groups: List<Text> = [],
}

pub spec fn Selection.all(self) -> [Frozen<Item>] { @items + @exceptions }

// This compares the numbers themselves, so that it shares no slip with the boxes.
pub spec fn admits(item: Item, family: Family, number: Int) -> Bool {
  match item.meaning {
    :all | :unreadable(_) => true
    :numbers(span) => span.low <= number <= span.high
    :network(network) =>
      network.family == family and network.addresses.low <= number <= network.addresses.high
  }
}

// An item, and the list of its rule that it's in.
pub data RuleItem { field: Field, item: Frozen<Item> }

pub spec fn RuleItem.admits(self, packet: Packet) -> Bool {
  admits(@item.value, packet.family, packet.number(@field))
}

pub spec fn admit(items: [Frozen<Item>], field: Field, packet: Packet) -> Bool {
  any item in items { RuleItem { field, item }.admits(packet) }
}

// An unreadable item could be any address, so an unreadable exception takes nothing away.
pub spec fn selects(selection: Selection, family: Family, number: Int) -> Bool {
  (any item in selection.items { admits(item.value, family, number) })
    and not any item in selection.exceptions {
      item.meaning is not :unreadable(_) and admits(item.value, family, number)
    }
}

// Returns none for an address of the other family.
pub fn Item.span(self, field: Field, family: Family) -> Span? {
  match @meaning {
    :all | :unreadable(_) => family.span_of(field)
    :numbers(span) => span
    :network(network) => if network.family == family { network.addresses } else { none }
  }
}

pub fn Item.problem(self) -> Text? {
  if @meaning is :unreadable(problem) { problem } else { none }
}

// Returns none if it has nothing of this family.
pub fn Selection.numbers(self, field: Field, family: Family) -> NumberSet? {
  claim every number: i128 {
    is_in(number, result) == (family.span_of(field).has(number) and selects(self, family, number))
  }

  written = try union_of(@items, field, family)
  whole = NumberSet(family.span_of(field))
  if not whole.overlaps(written) { return none }
  included = whole.shared_with(written)

  readable = @exceptions.filter(item => item.meaning is not :unreadable(_))
  excepted = union_of(readable, field, family) else return included
  included.without(excepted)
}

pub fn union_of(items: [Frozen<Item>], field: Field, family: Family) -> NumberSet? {
  claim every number: i128 {
    if family.span_of(field).has(number) {
      is_in(number, result) == any item in items { admits(item.value, family, number) }
    }
  }

  NumberSet.union_of(items.filter_map(item => item.value.span(field, family)))
}

pub spec fn Selection.selects_nothing(self, field: Field) -> Bool {
  every family: Family {
    every number: i128 {
      not (family.span_of(field).has(number) and selects(self, family, number))
    }
  }
}

// Each item has a number of one family or the other, so only an exception can make this true.
pub fn Selection.is_empty(self, field: Field) -> Bool {
  claim result == @selects_nothing(field)

  @has_none_of(:ipv4, field) and @has_none_of(:ipv6, field)
}

fn Selection.has_none_of(self, family: Family, field: Field) -> Bool {
  claim result == every number: i128 {
    not (family.span_of(field).has(number) and selects(self, family, number))
  }

  set = @numbers(field, family) else return true
  spec lowest = set.bounds().low
  prove family.span_of(field).has(lowest) and selects(self, family, lowest)
  false
}

pub spec fn Selection.has_unreadable(self, item: Frozen<Item>) -> Bool {
  item.meaning is :unreadable(_) and @all().has(item)
}

pub spec fn Selection.is_readable(self) -> Bool {
  every item in @all() { item.meaning is not :unreadable(_) }
}

pub fn Selection.unreadable(self) -> List<Frozen<Item>> {
  claim result.is_empty() == @is_readable()
  claim every item: Frozen<Item> { result.has(item) == @has_unreadable(item) }

  (@items + @exceptions).filter(item => item.meaning is :unreadable(_))
}
