# Notes

## Open questions
- **Is `10.0.0.1/8` a network or a slip for a host?** The spec doesn't say, and firewalls differ.
  A wrong guess could get a live rule deleted, so it counts as an unreadable address.
- **Does `::ffff:10.0.0.1` match IPv4 packets?** It's taken as an IPv6 address, which only IPv6
  packets carry. So a rule from it to `10.0.0.2` is called unreachable, and on a firewall that maps
  such addresses, deleting that rule would change a packet's fate.
- **What about a line that's wrong in something other than an address?** The spec only makes
  unreadable addresses undecided. Any other mistake refuses the whole file, since it isn't known
  that the line is a rule at all.
- **Should an unreadable `allow` raise the alarm?** If one comes before a readable `deny` that hides
  a second `deny`, the second is among the other unreachable rules, though its packets may be let
  through. It could go in the first section, at the price of false alarms.
- **Should every hider be named?** A rule after a blocklist and a catch-all is hidden by each of
  them, so the one line that matters comes after thousands. Naming just one rule, where that alone
  is enough, would be far shorter, but wouldn't show which rules take the packets today.
- **Is `icmpv6` only for IPv6, and `icmp` only for IPv4?** Each is taken as a protocol number, in
  both families. So the example for `icmpv6 from any to any` is an IPv4 packet, and that rule is
  reachable even after `icmpv6 from ::/0 to any`. Tying them to a family would call it unreachable.

## Rules that must always hold
1. Deleting every rule that's called unreachable never changes the fate of any packet.
2. Every rule that's called reachable comes with a packet that really gets there, as it's printed.
3. A rule that's covered only by several others together is still caught.
4. The rules named as hiding another are the earlier ones that really take its packets, each
   named once, in the order of the file.
5. Nothing is guessed. If an address is unreadable or the boxes grow too numerous, the rules
   affected are undecided, and only those. A packet's fate is never stated outright if an
   unreadable rule could change it.
6. Each rule is reported once, in the section of its verdict. Blocking rules that are hidden by
   permissive ones come first.
7. An address is only believed once inet_ntop has written it back and a second parse agrees.

## Other rules
- A rule from an IPv4 address to an IPv6 one, or the reverse, matches no packet. It's unreachable,
  and nothing hides it.
- A rule with an unreadable address is undecided even if earlier rules cover all that it could mean.
- Only readable rules are named as hiding another, and only they decide its section.
- Boxes that are made to name the hiders count toward `--max-boxes`, though most hiders need none.
  A rule is undecided if they can't all be named.
- Within a section, the rules are in the order of the file.
- The default policy isn't part of the file, and no verdict depends on it.
- A syntax mistake stops the run at the first such line, with no report. So does an example packet
  whose address the second parse doesn't confirm.
