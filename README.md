# deadrules

Finds the firewall rules that no packet can reach, names the earlier rules that hide them, and gives
an example packet for every rule that still matters. The first match wins.

    stet release -o out/deadrules       # needs a C compiler; ship the whole of out/
    out/deadrules samples/office.rules

The report begins like this, and samples/office.report has all of it:

    Blocking rules hidden by permissive ones (1)
      line 14: deny tcp from 10.1.0.0/16 to 10.2.0.20 port 5432
        hidden by line 10: allow tcp from 10.1.0.0/17 to 10.2.0.0/24
          which lets through tcp from 10.1.0.1 port 49152 to 10.2.0.20 port 5432
        hidden by line 11: allow tcp from 10.1.128.0/17 to 10.2.0.0/24
          which lets through tcp from 10.1.128.1 port 49152 to 10.2.0.20 port 5432

Then come the permissive rules hidden by blocking ones, the other unreachable rules, the undecided
ones and the reachable ones. With no file, or `-`, it reads standard input. It exits with 0 if every
rule is reachable, 1 if any is unreachable or undecided, and 2 on an error.

## Rules

A rule is one line, and `#` starts a comment.

    ACTION PROTOCOL from ADDRESS [port PORTS] to ADDRESS [port PORTS]

| Part | Is |
|-|-|
| ACTION | `allow` or `deny` |
| PROTOCOL | `any`, `tcp`, `udp`, `sctp`, `icmp`, `icmpv6`, `gre`, `esp`, `ah`, or a number from 0 to 255 |
| ADDRESS | `any`, which covers IPv4 and IPv6, or an address with an optional prefix length, as in `10.0.0.0/8` or `2001:db8::1` |
| PORTS | `22` or `1024-65535`, for tcp, udp and sctp only |

## Undecided rules

- **Its address is unreadable.** That includes a prefix with bits set beyond it, like `10.0.0.1/8`.
- **It depends on such a rule.** An unreadable address could have meant any address. A later rule is
  still decided if its verdict is the same whatever was meant.
- **The boxes grew too numerous.** A rule is a box of ranges, which is cut up until each piece lies
  inside an earlier rule, or one has a packet that's in none. `--max-boxes N` limits the new boxes
  for each rule, and is 100,000 by default.

Time grows with the square of the number of rules, or faster if many of them cross. On one core,
1,000 ordinary rules took 0.1 seconds, 10,000 took 3 seconds and 50,000 took about a minute.

## What's proved

These hold for every list of rules once it has been read into boxes, and for every packet.

- Deleting all the rules called unreachable changes no packet's fate, whatever the unreadable rules
  were meant to be (src/deletion.stet).
- A reachable rule's packet matches it, and is outside the boxes of every earlier rule.
- A readable rule that earlier readable ones cover, alone or together, is called unreachable, unless
  the boxes run out.
- A rule is only undecided because of another if it isn't covered by the readable rules, and no
  packet of its own avoids the unreadable ones as well.
- The rules named as hiding another are exactly those that are the first readable match for some
  packet of it, and each comes with such a packet.
- An unreachable rule is given the first section exactly when it blocks, and one of those allows.

## What isn't

**Checked on every run:** each address that inet_pton reads, and each one in an example packet, is
written by inet_ntop and has to parse again to the same bytes. The C code runs in a sandbox.

**Only tested:** reading the rules into boxes (prefixes, protocols, ports, and the widening of an
unreadable address), what it means for a box to hold a packet, the report's text and order, the
exit codes, that the search ends without a panic, and that the default limit is enough for ordinary
firewalls. test/reference.py compares the built program with a separate simulation on 500 random
firewalls, and test/large.py runs it on 10,000 rules.
