// What a line of the file says, and the boxes that stand for it.
import ./addresses { Network }
import ./boxes { Family, Packet, PacketBox }
import ./firewall { Action, Rule }
import ./number_sets { NumberSet }
import ./spans { Span }

pub data Statement { action: Action, protocol: Span, source: End, destination: End }
  where boxes.all_protocols.contains(protocol)

// Where a rule's packets come from, or where they go.
pub data End { hosts: Hosts, ports: Span } where boxes.all_ports.contains(ports)
pub type Hosts = all | network(Network) | unreadable(problem: Text)

// These two compare the numbers themselves, so that they share no slip with PacketBox.has.
spec fn admits(end: End, family: Family, address: i128, port: u16) -> Bool {
  end.ports.low <= port <= end.ports.high and match end.hosts {
    :all | :unreadable(_) => true
    :network(network) =>
      network.family == family and network.addresses.low <= address <= network.addresses.high
  }
}

pub spec fn describes(statement: Statement, packet: Packet) -> Bool {
  statement.protocol.low <= packet.protocol <= statement.protocol.high
    and admits(statement.source, packet.family, packet.source, packet.source_port)
    and admits(statement.destination, packet.family, packet.destination, packet.destination_port)
}

// The rule matches just the packets that the statement describes, and admits to any doubt.
pub spec fn stands_for(rule: Rule, statement: Statement) -> Bool {
  rule.action == statement.action
    and rule.is_readable()
      == (statement.source.hosts is not :unreadable(_)
        and statement.destination.hosts is not :unreadable(_))
    and every packet: Packet { rule.matches(packet) == describes(statement, packet) }
}

pub fn Statement.rule(self, line: Int, take text: Text) -> Rule {
  claim stands_for(result, self) and result.line == line and result.text == old text

  Rule {
    line,
    text,
    action: @action,
    boxes: Family.all.filter_map(family => @box_for(family)),
    unreadable: [@source, @destination].filter_map(end => end.problem()),
  }
}

// A packet's two addresses are of one family, so this is none if either end is of the other.
fn Statement.box_for(self, family: Family) -> PacketBox? {
  PacketBox {
    family,
    protocol: NumberSet(@protocol),
    source: NumberSet(try @source.addresses(family)),
    source_port: NumberSet(@source.ports),
    destination: NumberSet(try @destination.addresses(family)),
    destination_port: NumberSet(@destination.ports),
  }
}

fn End.addresses(self, family: Family) -> Span? {
  match @hosts {
    :all | :unreadable(_) => family.addresses()
    :network(network) => if network.family == family { network.addresses } else { none }
  }
}

fn End.problem(self) -> Text? {
  if @hosts is :unreadable(problem) { problem } else { none }
}

// `meant` only differs in what an unreadable address stands for.
spec fn could_mean(written: End, meant: End) -> Bool {
  written.ports == meant.ports and (written.hosts is :unreadable(_) or written.hosts == meant.hosts)
}

// Whatever is put in place of an unreadable address, the rule gains no packet. So one that gets
// past it as it's written gets past it as it was meant.
pub proof fn correcting_adds_no_packet(written: Statement, meant: Statement, packet: Packet) {
  require written.protocol == meant.protocol
  require could_mean(written.source, meant.source)
  require could_mean(written.destination, meant.destination)
  claim if meant.rule(1, "").matches(packet) { written.rule(1, "").matches(packet) }
}
