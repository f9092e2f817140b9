// What a line of the file says, and the boxes that stand for it.
import ./boxes { Family, Field, Packet, PacketBox }
import ./firewall { Action, Mention, Rule }
import ./lists { Item, RuleItem, Selection, selects }
import ./packet_sets { PacketSet }
import ./quotes

pub data Statement { action: Action, protocol: Selection, source: End, destination: End }

// Where a rule's packets come from, or where they go.
pub data End { hosts: Selection, ports: Selection }

pub fn Statement.selection(self, field: Field) -> read Selection {
  match field {
    :protocol => @protocol
    :source => @source.hosts
    :source_port => @source.ports
    :destination => @destination.hosts
    :destination_port => @destination.ports
  }
}

pub spec fn Statement.addresses(self) -> [Frozen<Item>] {
  @source.hosts.all() + @destination.hosts.all()
}

// This names each field itself, so that it shares no slip with Statement.selection.
pub spec fn describes(statement: Statement, packet: Packet) -> Bool {
  selects(statement.protocol, packet.family, packet.protocol)
    and selects(statement.source.hosts, packet.family, packet.source)
    and selects(statement.source.ports, packet.family, packet.source_port)
    and selects(statement.destination.hosts, packet.family, packet.destination)
    and selects(statement.destination.ports, packet.family, packet.destination_port)
}

// The items of a list that has two or more, without its exceptions.
spec fn judged_items(statement: Statement, field: Field) -> [RuleItem] {
  items = statement.selection(field).items
  if items.size >= 2 { items.map(item => RuleItem { field, item }) } else { [] }
}

// Each list has an item for the packet, whatever the exceptions say.
pub spec fn lists_describe(statement: Statement, packet: Packet) -> Bool {
  every field: Field {
    any item in statement.selection(field).items { RuleItem { field, item }.admits(packet) }
  }
}

spec fn has_mention(statement: Statement, mention: Mention) -> Bool {
  selection = statement.selection(mention.field)
  if mention.is_exception {
    selection.excepted_groups.has(mention.group)
  } else {
    selection.groups.has(mention.group)
  }
}

spec fn keeps_unreadable(rule: Rule, statement: Statement) -> Bool {
  opaque

  every item: Frozen<Item> {
    rule.unreadable.has(item)
      == any field: Field { statement.selection(field).has_unreadable(item) }
  }
}

spec fn has_wide_packets(rule: Rule, statement: Statement) -> Bool {
  opaque

  if any mention in rule.mentions { mention.is_exception } {
    every packet: Packet {
      rule.wide_packets.has(packet) == lists_describe(statement, packet)
    }
  }
}

// The rule matches just the packets that the statement describes, and admits to any doubt.
pub spec fn stands_for(rule: Rule, statement: Statement) -> Bool {
  opaque

  claim if result {
    every packet: Packet { rule.matches(packet) == describes(statement, packet) }
  }

  rule.action == statement.action
    and rule.is_readable() == (every field: Field { statement.selection(field).is_readable() })
    and keeps_unreadable(rule, statement)
    and rule.items == Field.all.flat_map(field => judged_items(statement, field))
    and (every mention: Mention {
      rule.mentions.has(mention) == has_mention(statement, mention)
    })
    and has_wide_packets(rule, statement)
    and rule.is_emptied == (any field: Field { statement.selection(field).selects_nothing(field) })
    and every packet: Packet { rule.matches(packet) == describes(statement, packet) }
}

pub fn Statement.rule(self, line: Int, take text: Text) -> Rule {
  claim stands_for(result, self) and result.line == line and result.text == old text
  claim quotes.is_shortened(result.short_text, result.text)

  mentions = Field.all.flat_map(field => @mentions(field))
  excepts_a_group = mentions.any(mention => mention.is_exception)
  Rule {
    line,
    short_text: quotes.shorten(text),
    text,
    action: @action,
    packets: @packets(),
    unreadable: Field.all.flat_map(field => @selection(field).unreadable()),
    is_emptied: Field.all.any(field => @selection(field).is_empty(field)),
    items: Field.all.flat_map(field => @items_to_judge(field)),
    mentions,
    wide_packets: if excepts_a_group { @wide_packets() } else { PacketSet { boxes: [] } },
  }
}

fn Statement.without_exceptions(self) -> Statement {
  Statement {
    action: @action,
    protocol: Selection { items: @protocol.items },
    source: @source.without_exceptions(),
    destination: @destination.without_exceptions(),
  }
}

fn End.without_exceptions(self) -> End {
  End { hosts: Selection { items: @hosts.items }, ports: Selection { items: @ports.items } }
}

fn Statement.mentions(self, field: Field) -> List<Mention> {
  claim every mention: Mention {
    result.has(mention) == (mention.field == field and has_mention(self, mention))
  }

  selection = @selection(field)
  selection.groups.map(group => Mention { group, field, is_exception: false })
    + selection.excepted_groups.map(group => Mention { group, field, is_exception: true })
}

fn Statement.items_to_judge(self, field: Field) -> List<RuleItem> {
  claim result == judged_items(self, field)

  items = @selection(field).items
  if items.size < 2 { return [] }
  items.map(item => RuleItem { field, item })
}

fn Statement.packets(self) -> PacketSet {
  claim every packet: Packet { result.has(packet) == describes(self, packet) }

  PacketSet { boxes: Family.all.filter_map(family => @box_for(family)) }
}

fn Statement.wide_packets(self) -> PacketSet {
  claim every packet: Packet { result.has(packet) == lists_describe(self, packet) }

  @without_exceptions().packets()
}

// A packet's two addresses are of one family, so this is none if either end has only the other.
fn Statement.box_for(self, family: Family) -> PacketBox? {
  claim every packet: Packet {
    (result is some(box) and box.has(packet))
      == (packet.family == family and describes(self, packet))
  }

  PacketBox {
    family,
    protocol: try @protocol.numbers(:protocol, family),
    source: try @source.hosts.numbers(:source, family),
    source_port: try @source.ports.numbers(:source_port, family),
    destination: try @destination.hosts.numbers(:destination, family),
    destination_port: try @destination.ports.numbers(:destination_port, family),
  }
}

// `meant` only differs in what an unreadable address stands for.
pub spec fn could_mean(written: [Frozen<Item>], meant: [Frozen<Item>]) -> Bool {
  written.size == meant.size and every at, item in written {
    item.meaning is :unreadable(_) or item.meaning == meant[at].meaning
  }
}

proof fn correcting_adds_no_number(written: Selection, meant: Selection) {
  require could_mean(written.items, meant.items), could_mean(written.exceptions, meant.exceptions)
  claim every family: Family {
    every number: i128 {
      if selects(meant, family, number) { selects(written, family, number) }
    }
  }
}

// Whatever is put in place of an unreadable address, the rule gains no packet. So one that gets
// past it as it's written gets past it as it was meant.
pub proof fn correcting_adds_no_packet(written: Statement, meant: Statement, packet: Packet) {
  require every field: Field {
    could_mean(written.selection(field).items, meant.selection(field).items)
      and could_mean(written.selection(field).exceptions, meant.selection(field).exceptions)
  }

  claim if meant.rule(1, "").matches(packet) { written.rule(1, "").matches(packet) }

  correcting_adds_no_number(written.selection(:protocol), meant.selection(:protocol))
  correcting_adds_no_number(written.selection(:source), meant.selection(:source))
  correcting_adds_no_number(written.selection(:source_port), meant.selection(:source_port))
  correcting_adds_no_number(written.selection(:destination), meant.selection(:destination))
  correcting_adds_no_number(
    written.selection(:destination_port),
    meant.selection(:destination_port),
  )
  prove if describes(meant, packet) { describes(written, packet) }
}
