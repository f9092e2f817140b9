# Notes

## Open questions
None.

## Rules that must always hold
1. Deleting every rule that's called unreachable, and striking every item that's called unreachable
   from its own rule, never changes the fate of any packet. Nor does striking from a group's line
   the items that are listed under that group, whether the unreachable rules are kept or deleted.
2. Every rule that's called reachable comes with a packet that really gets there, as it's printed.
   Every other packet that's printed really does what the report says, too.
3. A rule that's covered only by several others together is still caught.
4. The lines named as hiding a rule, in full or in a shortened run, are exactly the earlier rules
   that really take its packets, each once, in the order of the file, and with its true action.
5. Nothing is guessed. If an address is unreadable or the boxes grow too numerous, the rules
   affected are undecided, and only those. A packet's fate is never stated outright if an
   unreadable rule could change it.
6. Each rule is reported once, in the section of its verdict. Blocking rules that are hidden by
   permissive ones come first, and then those that have an item hidden by one.
7. An address is only believed once inet_ntop has written it back and a second parse agrees.
8. A file that's accepted gets its report, unless the second parse fails or the output is lost.
9. A rule matches exactly the packets that its lists, groups and exceptions describe.
10. An item's verdict is that of its rule with the list cut down to that item, so rules 2 to 5 hold
    for items too.
11. A file with no lists, groups or exceptions pays nothing for them, in its report or in time.
12. An item by which a packet reaches a rule through its group is never listed under that group.
    Nor is an unreadable address, nor any item of a group of addresses whose name is written
    without its `@` where an address belongs, or of a group that such a group names.
13. The section on groups changes nothing else in the report, nor the exit code, and the report
    takes about as long as it would without it.
14. A rule that's quoted below another is that line's own, with only its long lists cut.

## Other rules
- `10.0.0.1/8` is an unreadable address, since it may mean a host or a network.
- `::ffff:10.0.0.1` is an IPv6 address only, and matches no IPv4 packet.
- A mistake outside an address refuses the whole file. The run stops at the first such line, with no
  report.
- A rule from an IPv4 address to an IPv6 one, or the reverse, matches no packet. It's unreachable,
  and nothing hides it.
- A rule with an unreadable address is undecided even if earlier rules cover all that it could mean.
- Only readable rules are named as hiding another, and only they decide its section. So an
  unreadable `allow` puts no rule in the first section.
- Boxes that are made to find the hiders count toward `--max-boxes`, though most hiders need none.
  A rule is undecided if they can't all be found within the limit.
- The search for an example that isn't odd comes after the verdict, and has just the boxes that the
  rule has left. It changes no verdict, and no example that wasn't odd.
- A hider is shown with a packet that isn't odd even if that needs "unless unreadable line N takes
  it first", and an odd one wouldn't.
- Groups of all three kinds share one set of names. A group can't use its own name.
- A word that begins with `@` always names a group, so it's never an unreadable address.
- `any` may be an item of a list of protocols or addresses, in a group or an exception too.
- Items are told apart by their spelling, so `tcp,6` has two. An item is only hidden by earlier
  rules, and never by another item of its own rule.
- An exception's readable items still take their addresses away when another of its items is
  unreadable.
- An exception is a list of its own, so `from printer except printer` gives the reason twice.
- The word `except`, where an address belongs, is an unreadable address.
- A group's items are listed in the order of its own line, even if an `@NAME` there has one sooner.
- A group's item that matches no packet of an undecided rule, whatever the unreadable addresses
  were meant to be, is unreachable in that rule.
- So is one that readable rules cover, if the rule is readable once it's cut down to that item. If
  another of the rule's lists has an unreadable address, the item isn't listed.
- An exception's item is kept if one of its packets could reach the rule once all that rule's
  exceptions were gone, since striking it widens the rule.
- The searches for one rule's group items share one more `--max-boxes`, or get no boxes if the rule
  ran out. An item counts as a box each time that a packet is found and doesn't settle it. If they
  need more, only the items that needed no search are listed.
- A group needs no such search in a rule that lies where all its items are known to be covered.
  To find that out, each rule has 200 more boxes, or `--max-boxes` if that's fewer.
- A list isn't multiplied out, so its length alone uses none of a verdict's `--max-boxes`.
- An item isn't searched, and so can't run out of boxes, if a packet that was found for an earlier
  item of its list shows that it's reachable too.
- Within a section, the rules are in the order of the file.
- The default policy isn't part of the file, and no verdict depends on it.
- An example packet whose address the second parse doesn't confirm stops the run, with no report.
