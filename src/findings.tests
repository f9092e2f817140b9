import ./stages

// Returns the last rule's findings.
fn findings_in(lines: [Str], max_boxes: Size = 1000) -> List<Text> {
  found = stages.run(lines, max_boxes).found
  found[found.size - 1].map(finding => {
    doubt = if finding.verdict is :undecided(_) { "?" } else { "" }
    "{finding.rule_item.field.name} {finding.rule_item.item.word}{doubt}"
  })
}

test "an item that's covered only by several rules together is caught" {
  expect findings_in([
    "allow tcp from any to any port 20-24",
    "allow tcp from any to any port 25-29",
    "deny tcp from any to any port 20-30,20-29",
  ]) == ["destination_port 20-29"]
}

test "each word is named once, as it's written, in order of first appearance" {
  expect findings_in([
    "group protocols usual tcp,icmp,udp",
    "allow 6,17 from any to any",
    "deny udp,@usual,6,tcp from any to any",
  ]) == ["protocol udp", "protocol tcp", "protocol 6"]
}

test "an item isn't hidden by another of its own rule" {
  expect findings_in(["deny tcp from any,10.0.0.1 to any port 0-99,22"]).is_empty()
}

test "an item keeps all the exceptions, whose own items aren't judged" {
  expect findings_in([
    "allow tcp from 10.0.0.0/9 to any port 1,5",
    "deny tcp from 10.0.0.0/8 except 10.128.0.0/9 to any port 1-2,3 except 2,5",
  ]) == ["destination_port 1-2"]
}

test "nothing is said of an item that matches no packet" {
  expect findings_in(["deny tcp from ::1,10.0.0.1 to 10.0.0.2 port 1,2 except 2"]).is_empty()
}

test "only a reachable rule has its items judged" {
  last = each("deny tcp from any to any port 1,2", "deny tcp,udp from printer to any")
  expect findings_in(["allow tcp from any to any", last]).is_empty()
}

test "each item has a limit of its own" {
  rules = List.filled_by(4, port => "allow tcp from any to 10.0.0.1 port {port}").join("\n")
  lines: [Str; 2] = [rules, "deny tcp from any to 10.0.0.1 port 0-1,2-3,443"]
  expect findings_in(lines, 1) == ["destination_port 0-1", "destination_port 2-3"]
  expect findings_in(lines, 0) == ["destination_port 0-1?", "destination_port 2-3?"]
}

test "a packet that reaches the rule by one item says nothing of those that others take" {
  expect findings_in([
    "allow tcp from 10.0.0.2,10.0.0.4 to any",
    "allow tcp from ::a00:1 to any",
    "allow tcp from 10.0.0.5 to printer",
    "allow tcp from 10.0.0.6 to any",
    "deny tcp from 10.0.0.1,10.0.0.2,10.0.0.3,::a00:1,10.0.0.5,10.0.0.6/31 except 10.0.0.7 to any",
  ]) == ["source 10.0.0.2", "source ::a00:1", "source 10.0.0.5?", "source 10.0.0.6/31"]
}
