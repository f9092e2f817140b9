# Notes

## Open questions
None.

## Rules that must always hold
1. Acting on the report never changes the fate of any packet. That goes for deleting the unreachable
   rules, striking the unreachable items from their own rules, and striking the items listed under a
   group from its line, whether the unreachable rules are kept or deleted. So a group never has an
   item listed by which a packet reaches a rule, nor an unreadable address, nor any item that a
   forgotten `@` may have been meant to bring in.
2. Every rule that's called reachable comes with a packet that really gets there, as it's printed.
   Every other packet that's printed really does what the report says, too.
3. A rule that's covered only by several others together is still caught.
4. The lines named as hiding a rule, in full or in a shortened run, are exactly the earlier rules
   that really take its packets, each once, in the order of the file, and with its true action. A
   rule that's quoted below another has that line's own words, with only its long lists cut.
5. Nothing is guessed. If an address is unreadable or the boxes grow too numerous, the rules
   affected are undecided, and only those. A packet's fate is never stated outright if an
   unreadable rule could change it.
6. An item's verdict is that of its rule with the list cut down to that item, so rules 2 to 5 hold
   for items too.
7. A rule matches exactly the packets that its lists, groups and exceptions describe.
8. Each rule is reported once, in the section of its verdict. Blocking rules that are hidden by
   permissive ones come first, and then those that have an item hidden by one.
9. An address is only believed once inet_ntop has written it back and a second parse agrees.
10. A file that's accepted gets its report, unless the output is lost. The one exception is that an
    example whose address fails its second parse stops the run, with no report.
11. Lists, groups and exceptions cost no time in a file that has none, and the section on groups
    adds little to the time that a report takes.

## Other rules

**Reading**
- A file that's refused gets a message about its first mistake, and no report.
- Groups of all three kinds share one set of names, and a group can't use its own.
- A word that begins with `@` always names a group, so it's never an unreadable address.
- The word `except`, where an address belongs, is an unreadable address.
- `any` may be an item of a list of protocols or addresses, in a group or an exception too.
- An exception's readable items still take their addresses away when another of its items is
  unreadable.

**Judging**
- The default policy isn't part of the file, and no verdict depends on it.
- A rule from an IPv4 address to an IPv6 one, or the reverse, matches no packet. It's unreachable,
  and nothing hides it.
- Items are told apart by their spelling, so `tcp,6` has two. An item is only hidden by earlier
  rules, and never by another item of its own rule.

**What counts toward `--max-boxes`**
- Boxes that are made to find the hiders count, though most hiders need none. A rule is undecided if
  they can't all be found within the limit.
- An item isn't searched, and so can't run out of boxes, if a packet that was found for an earlier
  item of its list shows that it's reachable too.
- The searches for a rule's group items get no boxes if the rule itself ran out. In them, an item
  counts as a box each time that a packet is found and doesn't settle it. If they run out, only the
  items that needed no search are listed, and the report doesn't say so.
- A group needs no such search in a rule that lies where all its items are known to be covered.
  To find that out, each rule has 200 more boxes, or `--max-boxes` if that's fewer.

**Reporting**
- Within a section, the rules are in the order of the file.
- A group's items are listed in the order of its own line, even if an `@NAME` there has one sooner.
- An exception is a list of its own, so `from printer except printer` gives the reason twice.
- A hider is shown with a packet that isn't odd even if that needs "unless unreadable line N takes
  it first", and an odd one wouldn't.
