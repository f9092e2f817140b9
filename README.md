# deadrules

After years of additions, nobody knows which of a firewall's rules still do anything. Give deadrules
the ordered list, where the first match wins, and it finds the rules that no packet can reach. It
names the earlier rules that hide them, and gives an example packet for every rule that still
matters. It also finds the items of lists and groups that you can do without.

It's proved that deleting what it calls unreachable changes no packet's fate. That relies on the C
library to read addresses rightly, which is only tested. The last two sections say just what's
proved and what isn't.

## Running it

Build it with this command, which needs a C compiler. If you ship it, ship the whole of out/.

    stet release -o out/deadrules

Here two rules let each floor of an office reach the servers, and a third is meant to protect the
database:

    out/deadrules <<'END'
    allow tcp from 10.1.0.0/17 to 10.2.0.0/24
    allow tcp from 10.1.128.0/17 to 10.2.0.0/24
    deny tcp from 10.1.0.0/16 to 10.2.0.20 port 5432
    END

The report shows that the third rule blocks nothing, because the first two hide it between them:

    Blocking rules hidden by permissive ones (1)
      line 3: deny tcp from 10.1.0.0/16 to 10.2.0.20 port 5432
        hidden by line 1: allow tcp from 10.1.0.0/17 to 10.2.0.0/24
          which lets through tcp from 10.1.0.1 port 49152 to 10.2.0.20 port 5432
        hidden by line 2: allow tcp from 10.1.128.0/17 to 10.2.0.0/24
          which lets through tcp from 10.1.128.1 port 49152 to 10.2.0.20 port 5432

    Reachable rules (2)
      line 1: allow tcp from 10.1.0.0/17 to 10.2.0.0/24
        reached by tcp from 10.1.0.1 port 49152 to 10.2.0.1 port 443
      line 2: allow tcp from 10.1.128.0/17 to 10.2.0.0/24
        reached by tcp from 10.1.128.1 port 49152 to 10.2.0.1 port 443

    3 rules: 1 unreachable, 0 undecided, 2 reachable

It reads standard input if you give it no file, or `-`. For a larger example, run
`out/deadrules samples/office.rules`, whose report is in samples/office.report.

It exits with 1 if any rule, or any item named below a rule, is unreachable or undecided. It exits
with 0 if none is, and with 2 on an error.

## Writing rules

A rule is one line, and `#` starts a comment. Lines end with LF or CR LF. A file with another kind
of line break inside a line, such as a lone CR, is refused, since a comment could hide a rule there.

    ACTION PROTOCOL from ADDRESS [port PORTS] to ADDRESS [port PORTS]

| Part | Is |
|-|-|
| ACTION | `allow` or `deny` |
| PROTOCOL | `any`, `tcp`, `udp`, `sctp`, `icmp`, `icmpv6`, `gre`, `esp`, `ah`, or a number from 0 to 255 |
| ADDRESS | `any`, which covers IPv4 and IPv6, or an address with an optional prefix length, as in `10.0.0.0/8` or `2001:db8::1` |
| PORTS | `22` or `1024-65535`, for tcp, udp and sctp only |

**Warning:** an IPv4-mapped address, such as `::ffff:10.0.0.1`, is taken to be IPv6 only. The
verdicts don't hold for a firewall that matches IPv4 packets against such addresses. There, deleting
a rule or striking an item that's called unreachable could change a packet's fate.

Where a syntax error or an unreadable address's reason quotes a word, each byte outside printable
ASCII is written as `\xNN`. So a stray byte order mark shows as `"\xef\xbb\xbfdeny"`. Bytes that
aren't UTF-8 show as `\xef\xbf\xbd`.

## Lists, groups and exceptions

One rule can name many hosts, ports or protocols, and can leave some of them out:

    group addresses admins 10.1.8.10,10.1.8.11
    group addresses servers 10.2.0.0/24,2001:db8:2::/64
    deny tcp,udp from any except @admins to @servers port 0-1023 except 80,443

- **A list** may stand for PROTOCOL, ADDRESS or PORTS. Its items are joined by commas without
  spaces, and it matches what any of them does. They may overlap, repeat or mix families, but an
  empty one refuses the file.
- **`group KIND NAME LIST`** defines a group, and isn't a rule. KIND is `protocols`, `addresses` or
  `ports`. NAME is ASCII letters, digits, `-` and `_`, and case matters. In later rules and groups,
  `@NAME` stands for its items. A name that's defined again, not yet defined or of the wrong kind
  refuses the file. So does a bad port or protocol, even in an unused group.
- **`except LIST`** may follow any list of a rule, once, and takes away what it matches.
  `any except 10.0.0.0/8` still covers all of IPv6. With `port`, each protocol before `except` has
  to be tcp, udp or sctp. If an exception leaves nothing of a list, the rule is unreachable.

## Reading the report

The sections come in this order, and any that's empty is left out:

1. Blocking rules hidden by permissive ones
2. Blocking rules with items hidden by permissive ones
3. Permissive rules hidden by blocking ones
4. Other unreachable rules
5. Undecided rules
6. Groups with unreachable items
7. Reachable rules

The earlier rules that take an unreachable rule's packets are its hiders, and a run is a longest
stretch of them that have the same action. In a run of more than ten, the first and the last are
printed in full, and one line between them names the rest:

        hidden by 9 more deny rules: lines 2-6, 8, 10-12

Where a rule is quoted below another, each of its lists and exceptions that has more than ten items
is cut to the first ten, followed by `,...`. They're counted as they're written, so an `@NAME` is
one and a repeat counts again. The rule's own entry gives it in full.

### Hidden items

A rule can be reachable while one of its items isn't. So each item of a reachable rule is judged as
if its list had that item alone, with all the exceptions kept. That's done for every list with two
or more different words once its groups are opened, but not for an exception's own items. An item
is named if it's unreachable or undecided, unless it matches no packet. Take these rules:

    group ports remote 22,23
    allow tcp from any to any port 23
    deny tcp from any to any port @remote

Their report begins like this:

    Blocking rules with items hidden by permissive ones (1)
      line 3: deny tcp from any to any port @remote
        reached by tcp from 192.0.2.1 port 49152 to 198.51.100.1 port 22
        destination port 23 is unreachable
          hidden by line 2: allow tcp from any to any port 23
            which lets through tcp from 192.0.2.1 port 49152 to 198.51.100.1 port 23

That section has each reachable `deny` with an unreachable item that an `allow` helps to hide. The
summary still counts those rules as reachable.

**Warning:** an item is only unreachable in the rule that it's named below. If it comes from a
group, other rules may still need it, and deleting it there could change a packet's fate. So before
you edit a group, read the report's section "Groups with unreachable items". If the item isn't
listed there, strike it from that rule alone, by writing out the rest or giving the rule its own
group.

### Groups with unreachable items

This section lists what you can strike from each group's line. It doesn't change the summary or the
exit code. For the rules above, it says that the group can do without port 23:

    Groups with unreachable items (1)
      line 1: group ports remote
        unreachable: 23

A group's own items are the words on its line, other than `@NAME`s. One is listed if no packet
reaches any rule by it, in any list that names the group, directly or through other groups. So an
unused group's items are listed, and so is an item that matches no packet wherever it's used. A word
that a list gets from several places counts for each of them. These are left out:

- **An unreadable address.**
- **An item that an exception needs,** because one of its packets could reach that rule if the rule
  had no exceptions. Striking it could change that packet's fate, even if the rule is unreachable.
- **An item that's in doubt.** It may give a packet to a rule that has an unreadable address in
  another list, only an unreadable rule may hide it, or the boxes ran out. The report doesn't say
  when a higher `--max-boxes` would list more.
- **All of a group whose `@` may be forgotten.** If an unreadable address is spelled exactly like
  the name of a group of addresses, nothing is listed under that group, nor under any that it names,
  directly or through others. The word may be in any rule, exception or group, above or below the
  definition, and it's still an unreadable address. A misspelled name, such as `Admins` or `admin`
  for `@admins`, isn't recognized, so mend the unreadable addresses before you strike anything.

You can strike all that's listed at once. A list can't be empty, so if nothing is left of a group,
delete its line and each `@NAME` for it. If that empties an exception, drop its `except`. If it
empties another of a rule's lists, delete the rule.

### Odd examples

A packet is odd if it's icmpv6 over IPv4, or icmp over IPv6. No ordinary host sends one, but it can
be forged. So both protocols match in both families, and a rule that only odd packets reach is
reachable.

An odd example, such as `icmpv6 from 192.0.2.1 to 198.51.100.1`, tells you that only odd packets
reach that rule, or that the hider takes only odd ones from it. So check whether the rule has the
wrong protocol or family. Deleting a reachable one can still change a forged packet's fate.

There are two exceptions. Unreadable rules may be able to take all of a reachable rule's other
packets, so mend those first. Or the boxes may have run out in the search for another example, which
a higher `--max-boxes` may find.

### Undecided rules

The program doesn't guess. It leaves a rule undecided for one of three reasons:

- **Its address is unreadable.** That includes a prefix with bits set beyond it, like `10.0.0.1/8`.
  One anywhere in its lists, groups or exceptions is enough, even if earlier rules cover all that
  it could mean. Such a rule hides nothing, even by its readable items.
- **It depends on such a rule.** An unreadable item could have meant any address, and an unreadable
  exception may take nothing away. A later rule is still decided if its verdict is the same whatever
  was meant. If the packet beside one of its hiders could stop sooner, the report says
  `unless unreadable line N takes it first`.
- **The boxes grew too numerous.** A rule is a box with a set of ranges in each field, so its lists
  aren't multiplied out. It's cut up until each piece lies inside an earlier rule, or one has a
  packet that's in none. `--max-boxes N` limits the new boxes for each rule and for each item, and
  is 100,000 by default.

## Speed and limits

Time grows with the square of the number of rules, or faster if many of them cross. On one core,
1,000 ordinary rules took 0.1 seconds, 10,000 took 3 seconds and 50,000 took about a minute. A bogon
filter and 10,000 rules that cross, half blocking a sender and half a receiver, took 20 seconds.

Every hider is named, so dead rules behind a long blocklist add to that. 200 of them behind 10,000
blocked senders took 4 seconds and 120 MB of memory. Where `allow` and `deny` alternate, no run is
shortened, and the same took 27 seconds and 900 MB, for a report of 280 MB.

A long list costs little by itself. A group of 50,000 hosts, blocked in each direction behind a bogon
filter, took under a second. 2,000 rules that each name a group of 5,000 took 2 to 4 seconds and
over 600 MB, mostly to read. A packet that's found for one item usually shows that the rest of its
list is reachable too, but each item that's hidden has its own search through all the earlier rules.

The section on groups mostly reuses those verdicts. Only an exception or an undecided rule calls for
another search, with one more `--max-boxes` for that rule, and only for items that no earlier rule
needs. What's learned there usually settles the later rules that name the group. 2,000 rules that
each except 5,000 hosts, behind a tcp rule and a udp rule for each host, took 4 to 5 seconds, about
as long as without the section.

These kinds of firewall are still slow:
- **Many rules that each except a different host.** 1,000 like
  `deny tcp from any except HOST to any port 22` took four minutes, and twice the rules take eight
  times as long.
- **A huge group at both ends of two rules,** if the first hides the second's items. With 50,000
  hosts in `a`, `allow tcp from @a to @a port 22` and then the same rule with one more sender took
  80 seconds. Twice the hosts take four times as long.
- **Many hidden items in a rule with several long lists.** One with three lists of 1,000 took 5
  seconds behind 1,200 rules that each take one of its items, and over a minute behind 3,000.
- **Hundreds of long lists that leave few packets.** Blocking 199 of 200 countries in each
  direction, where they share out IPv4 in 50,000 prefixes, took about a minute.
- **An excepted group whose hosts are each blocked in a different way.** With 5,000 hosts, each
  blocked by two rules that meet at a port of its own, the section on groups took 0.2 seconds for
  each rule that excepts them.

## What's proved

The proofs run from the text of the file to the text of the report, for every file and every packet.
They take an address to be the bytes that inet_pton made of it. They take an unreadable one to be a
mistyped address, so "whatever it was meant to be" doesn't include a misspelled group's name.

**Reading** (src/grammar.stet, src/statements.stet, src/lists.stet, src/addresses.stet)
- Each line that's more than a comment, and isn't a group, becomes one rule, in order. The reader
  refuses a file exactly when a rule or a group breaks the syntax above in something other than an
  address, or when any line has another kind of line break inside it.
- A rule matches just the packets that its lists, groups and exceptions describe: the protocols, the
  ports, the families that both ends allow, and the addresses that share a prefix's leading bits.
- An address is unreadable only if inet_pton refuses it, the second parse doesn't confirm it, it has
  the wrong number of bytes, its prefix length is wrong, or it has bits set beyond that. It then
  stands for every address of both families, or for none in an exception, and its rule is undecided.
- Each group is kept, in order, with the groups that its line names. So are the groups that each of
  a rule's lists and exceptions names.

**Judging** (src/verdicts.stet, src/hiders.stet, src/findings.stet)
- Deleting all the rules called unreachable, and striking any or all of the items called unreachable
  from their own rules, changes no packet's fate, whatever the unreadable rules were meant to be
  (src/deletion.stet).
- A reachable rule's packet matches it and no earlier rule, whatever the unreadable addresses were
  meant to be.
- A readable rule that earlier readable ones cover, alone or together, is called unreachable, unless
  the boxes run out.
- A rule is only undecided for want of boxes once it has used all of `--max-boxes` by itself. A high
  enough limit always prevents that, and src/enough_boxes.stet works one out from the rules. It's 0
  if each earlier rule either misses the rule or holds it whole. It's far above the default if many
  rules cross, or the lists are long.
- A rule is only undecided because of another if earlier rules could take every one of its packets.
  The rule that's named is unreadable, and could take a packet that the readable ones leave.
- The rules named as hiding another are exactly those that are the first readable match for some
  packet of it. Each is named once, in the order of the file, and comes with such a packet.
- An example is only odd if no other packet would be true there, or if all of `--max-boxes` have
  been made for that rule. Looking for another changes no verdict, no hider and no example that
  isn't odd (src/odd_examples.stet).
- An item that's named has the verdict that its rule would get if it were cut down to that item,
  with the whole of `--max-boxes`. No hidden item is missed: in a reachable rule's list of two or
  more, an item that isn't named either has a packet that reaches the rule, or matches no packet.
- Judging ends, and can't panic unless it runs out of stack or memory.

**Groups** (src/group_findings.stet, src/group_terms.stet, src/group_deletion.stet)
- An item that's listed under a group is written on that group's own line, and isn't an unreadable
  address. No packet reaches a rule by it, in any list that names the group, directly or through
  other groups, whatever the unreadable addresses were meant to be. In an exception, it holds back
  no packet that would reach the rule.
- No item is listed under a group of addresses whose name is also an unreadable address, in any rule
  or group, nor under a group that it names, directly or through others.
- Taking any or all of the listed items out of the lists and exceptions that name their group
  changes no packet's fate, whether the unreachable rules are kept or all deleted. It's only tested
  that editing the group's line has just that effect on those lists.

**Reporting** (src/report_terms.stet, src/outline.stet, src/main.stet)
- Each rule is printed once, in the section of its verdict, and the counts are right. The first
  section has just the unreachable blocking rules from which a permissive one takes a packet. The
  second has just the reachable blocking rules with an unreachable item that loses a packet to a
  permissive one.
- The packets and the hiders' line numbers that are printed below a rule or an item are those of its
  verdict. A hider is only said outright to block a packet or let it through if no unreadable rule
  could take it sooner.
- A rule that's quoted as a hider, or as an unreadable rule that may hide another, has that line's
  own words, with just its lists of more than ten items cut to ten (src/quotes.stet).
- Each hider is named once, in order, in full or in a shortened run. Just the runs of more than ten
  are shortened, and the line for the rest has their count, their action and exactly their lines.
- The groups that were found are printed with their count and their items, after the undecided rules
  and before the reachable ones. The section is left out if there are none.
- A packet of a protocol without ports is printed without them. Whatever ports it's taken to have,
  it still does what the report says (src/examples.stet).
- Once a file is accepted, the run only ends in an error if an example's address fails its second
  parse, or the output is lost. Panics and hangs outside the judging are left to the tests.
- A run without an error prints that report and nothing else. It exits with 0 if every rule is
  reachable and no item is named below one, and else with 1.

## What isn't proved

**Addresses are checked on every run.** Nothing is proved of the C code, which runs in a sandbox.
Each address that inet_pton reads, and each one in an example packet, is written by inet_ntop and
has to parse again to the same bytes. It's proved that no rule or example uses one without that
check, but a library that was wrong in the same way in both directions would pass it.

**These things are only tested:**
- inet_pton and inet_ntop, as src/inet.c calls them, read and write addresses rightly.
- The command line is understood, the text is read from a file or standard input, and the error
  messages are right.
- A quoted word's bytes are spelled out, and the odd protocols are the right ones.
- The later sections have the right titles, and the right reasons are given for an unreadable
  address, for too many boxes and for a rule that matches no packet.
- No control character reaches the terminal.
- A rule's items are named once each, in order, and with the right field. The same goes for the
  reasons for its unreadable addresses.
- No unreachable item of a group is missed, groups and their items are listed once each and in
  order, and a group has the right line number.
- Reading and reporting don't panic or hang, finding a group's items doesn't panic, and the search
  stays shallow enough for the stack. If the C library crashes, the program panics.
- The program is fast enough, and the default limit is enough for ordinary firewalls.

test/reference.py compares the built program with a separate simulation on 1,000 random firewalls,
and test/list_reference.py on 1,000 more with lists, groups and exceptions. test/large.py runs it on
10,000 rules and on lists of thousands, and test/growth.py times it on dead rules behind blocklists.
test/item_cost.py and test/group_cost.py time the items and the section on groups on random
firewalls with large groups. test/every_port.py has it report on every port, protocol and prefix
length. Other tests give it a C library that's wrong about one address, and follow that through to
the report and the exit code.

To check all of this, run `stet prove --thorough` and then `stet test --thorough --scripts`.
