// What an example packet means for an operator who sends it. The report leaves out the ports of a
// protocol that has none, so what's sent only looks like the packet that was found. Nothing here
// is built into the program.
import ./boxes { Packet }
import ./findings { Finding, are_findings, is_cut_down }
import ./firewall { Rule }
import ./grammar { goes_by_looks, look_alike }
import ./lists { RuleItem }
import ./packet_sets { PacketSet }
import ./verdicts { Verdict, is_right_for, reaches, takes }

// Every packet that's written like one of the verdict's does what the verdict says that one does.
pub spec fn are_true_as_written(verdict: Verdict, packets: PacketSet, earlier: [Rule]) -> Bool {
  every sent: Packet {
    match verdict {
      :reachable(packet) => if look_alike(packet, sent) { reaches(sent, packets, earlier) }
      :unreachable(hiders) => every hider in hiders {
        if look_alike(hider.packet, sent) {
          packets.has(sent)
            and takes(earlier, hider.index, sent)
            and every other in earlier { other.matches(sent) == other.matches(hider.packet) }
        }
      }
      :undecided(_) => true
    }
  }
}

pub proof fn examples_are_true_as_written(verdict: Verdict, packets: PacketSet, earlier: [Rule]) {
  require verdict is :undecided(_) or is_right_for(verdict, packets, earlier)
  require goes_by_looks(packets), every other in earlier { goes_by_looks(other.packets) }
  claim are_true_as_written(verdict, packets, earlier)

  if verdict is :unreachable(hiders) {
    prove every hider in hiders {
      every sent: Packet {
        if look_alike(hider.packet, sent) { takes(earlier, hider.index, sent) }
      }
    } by {
      takes_by_looks(earlier, hider.index, hider.packet, sent)
    }
  }
}

proof fn takes_by_looks(earlier: [Rule], index: Int, packet: Packet, sent: Packet) {
  require every other in earlier { goes_by_looks(other.packets) }
  require takes(earlier, index, packet), look_alike(packet, sent)
  claim takes(earlier, index, sent)

  prove every other in earlier { other.matches(sent) == other.matches(packet) }
}

pub proof fn items_examples_are_true_as_written(
  found: [Finding],
  verdict: Verdict,
  rule: Rule,
  earlier: [Rule],
) {
  require are_findings(found, verdict, rule, earlier)
  require goes_by_looks(rule.packets),
    grammar.items_go_by_looks(rule),
    every other in earlier { goes_by_looks(other.packets) }
  claim every finding in found {
    are_true_as_written(finding.verdict, finding.packets, earlier)
  } by {
    cutting_down_goes_by_looks(finding.packets, rule, finding.rule_item)
    examples_are_true_as_written(finding.verdict, finding.packets, earlier)
  }
}

proof fn cutting_down_goes_by_looks(part: PacketSet, rule: Rule, rule_item: RuleItem) {
  require is_cut_down(part, rule, rule_item), rule.items.has(rule_item)
  require goes_by_looks(rule.packets), grammar.items_go_by_looks(rule)
  claim goes_by_looks(part)
}
