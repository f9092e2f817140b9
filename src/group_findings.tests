import ./stages

fn listed_in(lines: [Str], max_boxes: Size = 1000) -> List<Text> {
  stages.run(lines, max_boxes).groups.map(group => "{group.name} {group.words.join(",")}")
}

test "an unused group has each of its readable words listed once, in the order of its line" {
  expect listed_in([
    "group addresses z ::1,printer,10.0.0.1/8,any",
    "group addresses a @z,::2,::1,::2,0::2",
    "group addresses nothing_of_its_own @a,printer",
  ]) == ["z ::1,any", "a ::2,::1,0::2"]
}

test "an item is kept if any list needs it, even another of the same rule" {
  expect listed_in([
    "group ports a 1,2,3",
    "allow tcp from any port 1 to any",
    "allow tcp from any to any port 1,2",
    "deny tcp from any port @a to any port @a",
  ]) == ["a 1"]
}

test "a word is only needed of the groups that its list names" {
  expect listed_in([
    "group ports inner 1",
    "group ports outer @inner,1",
    "group ports other 1",
    "deny tcp from any to any port 1,@inner",
  ]) == ["outer 1", "other 1"]
}

test "a word that a list gets from several places counts for each, however deep" {
  expect listed_in([
    "group ports a 1",
    "group ports b @a",
    "group ports c 1,@b",
    "group ports d 1",
    "deny tcp from any to any port 1,@d,@c",
  ]).is_empty()
}

test "an item that an exception takes away is listed" {
  expect listed_in(["group ports a 1,2", "deny tcp from any to any port @a except 2"]) == ["a 2"]
}

test "an exception keeps its groups' items, even in an unreachable rule" {
  first = each("", "allow tcp from any to any port 3")
  list = each("1-3 except @a", "1-3 except @b", "@a except @a")
  last = "deny tcp from any to any port {list}"
  expect listed_in(["group ports a 1,2", "group ports b @a", first, last]).is_empty()
}

test "an exception doesn't keep an item that holds no packet back from its rule" {
  expect listed_in([
    "group ports a 1,2,3,4",
    "allow tcp from printer to any port 1",
    "allow tcp from any port 0-9 to any port 2-3",
    "allow tcp from any port 10-65535 to any port 3",
    "deny tcp from {each("any", "printer")} to any port 0-3 except @a",
  ]) == ["a 3,4"]
}

test "exceptions that hold back the same packet each keep their item" {
  lists = each("port 1 except @a to any port 1 except @b", "port 1 except @a,@b to any")
  expect listed_in(["group ports a 1", "group ports b 1", "deny tcp from any {lists}"]).is_empty()
}

test "an item that may only be hidden by an unreadable rule is kept" {
  unreadable = "allow tcp from printer to any port {each("1", "1,2")}"
  expect listed_in(["group ports a 1,2", unreadable, "deny tcp from any to any port @a"]).is_empty()
}

test "an item is kept if the boxes ran out" {
  lines: [Str; 3] = [
    "group ports a 1-2,443",
    "allow tcp from any port 0-9 to any port 1-2\nallow tcp from any port 10-65535 to any port 1-2",
    each("deny tcp from any to any port @a", "deny tcp from any to any port @a except 443"),
  ]
  expect listed_in(lines)[0].contains("1-2")
  expect not listed_in(lines, 0).any(text => text.contains("1-2"))
}

test "an unreadable address in another list keeps each item that could give the rule a packet" {
  expect listed_in([
    "group addresses a 10.0.0.1,printer,::1",
    each("", "allow any from any to any"),
    "deny tcp from @a to 10.0.0.2 except scanner",
  ]) == ["a ::1"]
}

test "an unreadable address in the same list only keeps the items that a packet reaches" {
  group: Str = "group addresses a 10.0.0.1,printer,::1"
  rule: Str = "deny tcp from @a to 10.0.0.2"
  expect listed_in([group, rule]) == ["a ::1"]
  expect listed_in([group, "allow any from any to any", rule]) == ["a 10.0.0.1,::1"]
}

test "an undecided rule doesn't keep an item that readable rules hide, even together" {
  expect listed_in([
    "group ports a 1-2,3",
    "allow tcp from printer to any",
    "allow tcp from any to any port 1",
    "allow tcp from any port 0-9 to any port 2-3",
    "allow tcp from any port 10-65535 to any port 2",
    "deny tcp from any to any port @a",
  ]) == ["a 1-2"]
}

test "if the boxes run out, an undecided rule's item is still listed if one rule hides it" {
  lines: [Str; 6] = [
    "group ports a 1,2",
    "allow tcp from printer to any",
    "allow tcp from any to any port 1",
    "allow tcp from any port 0-9 to any port 2",
    "allow tcp from any port 10-65535 to any port 2",
    "deny tcp from any to 10.0.0.1 port {each("@a", "@a,443")}",
  ]
  expect listed_in(lines) == ["a 1,2"]
  expect listed_in(lines, 0) == ["a 1"]
}

test "items that are covered for one rule are still kept by a later one that reaches further" {
  lines: List<Str> = [
    "group addresses a 10.0.0.1,10.0.0.3,10.1.0.1",
    "deny tcp from 10.0.0.1 to 10.2.0.0/16\ndeny udp from 10.0.0.1 to 10.2.0.0/16",
    "deny any from 10.0.0.3 to any",
    "allow tcp,udp from 10.0.0.0/16 except @a to 10.2.0.1",
  ]
  (last, listed) = each(
    ("tcp,udp from 10.0.0.0/16 except @a to 10.2.0.2", "a 10.0.0.1,10.0.0.3,10.1.0.1"),
    ("tcp,udp from 10.0.0.0/16 except @a to 10.3.0.2", "a 10.0.0.3,10.1.0.1"),
    ("tcp,gre from 10.0.0.0/16 except @a to 10.2.0.2", "a 10.0.0.3,10.1.0.1"),
    ("tcp,udp from 10.0.0.0/15 except @a to 10.2.0.2", "a 10.0.0.1,10.0.0.3"),
  )
  expect listed_in(lines + ["allow {last}"]) == [listed]
}
