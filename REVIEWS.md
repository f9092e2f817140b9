# Reviews

## 2027-01-07, at 3315c06

One bug, in speed. No wrong verdict, wrong example or unsafe item was found.

Tried:
- 7,500 new random firewalls against test/list_reference.py's simulation, with more groups,
  exceptions and unreadable addresses than it draws. On 3,000 more, with `--max-boxes` from 0 to 5,
  striking all that was listed from the groups' lines changed no fate.
- Odd text: byte order marks, UTF-16, odd spaces and line breaks, control bytes, huge and padded
  numbers, malformed addresses and prefixes, keywords as addresses, and an empty file.
- Bad options, a folder, links, closed streams, a full disk, and the report piped back in.
- Some 40 large firewalls, with groups of up to 50,000 items. A dozen were also timed on d7454b3,
  the last commit before the ticket on groups.

### Bug: the section on groups can turn a report of 3 seconds into one of 2.5 minutes

The input is a blocklist with a tcp rule and a udp rule for each host, and later rules that also
except those hosts:

    hosts = [f"11.{i // 100}.{i % 100 * 2}.1" for i in range(5000)]
    print("group addresses bad " + ",".join(hosts))
    for host in hosts:
        print(f"deny tcp from {host} to any\ndeny udp from {host} to any")
    for i in range(2000):
        print(f"allow tcp,udp from any except @bad to 10.2.{i // 250}.{i % 250 + 1}")

It should take about as long as it did without the section, as TICKET.md ("Must hold") and rule 13
of NOTES.md say. For just this size, 2,000 rules that each name 5,000 unneeded hosts, README.md
gives 1.5 to 3.5 times as long. The report is right, but it took 15 to 45 times as long, and a
release build is no faster:

| Hosts | `allow` rules | At d7454b3 | Now |
|-|-|-|-|
| 1,000 | 300 | 0.24 s | 3.8 s |
| 5,000 | 300 | 1.2 s | 22 s |
| 5,000 | 2,000 | 3.3 s | 149 s |

With one `deny any` for each of 5,000 hosts, in place of the two rules, it's 3.5 s against 6.6 s.

### For the owner to decide

1. **A forgotten `@` gets a group that's in use listed as safe to strike.** With
   `group addresses admins 10.1.8.10,10.1.8.11` and `allow tcp from admins to any port 22`, the rule
   is undecided, but the group is listed with `unreachable: 10.1.8.10,10.1.8.11` and no warning.
   That follows the ticket, since no list names the group. But README.md then says to delete its
   line, which loses the hosts that the rule was meant for. Should it count as in doubt?
2. **A long list that's written out twice makes a huge report.** Take `deny any from LIST to any`,
   and below it the same rule with one more host. Each hidden item quotes the whole first rule. With
   5,000 hosts, the report was 356 MB and took 1 GB of memory. With 10,000, a file of 284 KB, it was
   1.4 GB and took 4 GB. With the 5,000 in a group, it's under 1 MB. README.md doesn't warn of this.
   Should a long rule be quoted in full each time?
3. **A large group at both ends of two rules is slow.** `allow tcp from @a to @a port 22` and then
   `allow tcp from @a to @a port 22,80` took 1 s for a group of 5,000, 12 s for 20,000 and 80 s for
   50,000, where the first rule alone took 0.5 s. README.md only warns of many earlier rules.
4. **Nothing says when the boxes run out for a group's items.** With `group ports p 22,23`,
   `deny tcp from any to any port 22`, the same for udp, and
   `allow tcp,udp from any to any port 0-100 except @p`, 22 is listed. With `--max-boxes 0` the
   section is gone, and no line is undecided. That's safe and documented, but the reader can't tell
   that a higher limit would list more.
5. **IPv4-mapped addresses get no warning in the report.** `deny any from @m to 192.0.2.0/24`, where
   `m` is `::ffff:10.0.0.2`, is called unreachable, and the item is listed under its group. On a
   firewall that matches IPv4 packets against such addresses, striking it lifts a block. This was
   settled for rules, and README.md warns of it, but it now applies to a group's items too.

## 2027-01-07, a second review, at f7e8ba6

Three bugs, all in speed, and none in the section on groups. No wrong verdict, hider, example or
listed item was found. There's nothing new for the owner to decide.

Tried, where the first review didn't look:
- 2,076 random firewalls of 30 to 90 rules against test/list_reference.py's simulation, with lists
  of up to 25 addresses, both ends and the middle of each family, and 1,846 shortened runs.
- Some 80 large firewalls: bogon filters, country lists, blocklists as rules and as groups, nested
  groups, one group shared by many rules, and a typo in a blocklist. None that finished ran out of
  boxes or stack.
- Rule 11 of NOTES.md. Three files without lists, of up to 10,000 rules, got the same reports as at
  7f6dc00, the last commit before lists, and no more slowly.
- The C sandbox and the process: an address of 100 MB, a file of 300 MB, a named pipe, /dev/stdin,
  odd file names, no environment, SIGCHLD ignored, and the program run through a link or without
  its folder.

The times in the tables are of a release build, three runs at a time on four cores.

### Bug 1: a bogon rule turns a blocklist's report of under a second into 3.5 minutes

The file has four lines:

    hosts = [f"11.{i // 25000}.{i // 100 % 250}.{i % 100 * 2 + 1}" for i in range(50000)]
    print("deny any from 192.0.2.0/24 to any")
    print("group addresses bad " + ",".join(hosts))
    print("deny any from @bad to any")
    print("deny any from any to @bad")

It should take a second or so, as it does with `192.0.3.0/24` in the first line. README.md says "A
long list costs little by itself", and gives under 0.1 seconds for 5,000 hosts blocked in each
direction. It warns of a bogon filter only ahead of 10,000 rules, and here there are three. The
report is right, with all three reachable, but its time grows with the square of the list:

| Hosts | With `192.0.3.0/24` | With `192.0.2.0/24` |
|-|-|-|
| 5,000 | 0.1 s | 2.2 s |
| 20,000 | 0.2 s | 33 s |
| 50,000 | 0.6 s | 214 s |

This is an ordinary firewall, since 192.0.2.0/24 is on the usual bogon lists. With a group of seven
usual bogons in its place, and 50,000 random hosts, `stet build`'s program took 114 seconds.
Blocking 199 of 200 countries in each direction, where they share out IPv4 in 50,000 prefixes, was
stopped after 200 seconds. That may be the same bug.

### Bug 2: rules that share a group take minutes, though no two of them overlap

The staff may reach each of 2,000 servers:

    staff = [f"10.1.{i // 100}.{i % 100 * 2 + 1}" for i in range(5000)]
    print("group addresses staff " + ",".join(staff))
    for i in range(2000):
        print(f"allow tcp from @staff to 10.2.{i // 250}.{i % 250 + 1} port 443")

It should take seconds. README.md says that an item's cost is a search "through the earlier rules
that overlap it", and here none does. With `10.1.0.0/16` for `@staff`, it takes 0.1 seconds. The
report is right, with every rule reachable, but twice the rules take about four times as long:

| Hosts | Rules | Time |
|-|-|-|
| 5,000 | 300 | 4 s |
| 5,000 | 1,000 | 34 s |
| 5,000 | 2,000 | 127 s, and 630 MB of memory |
| 500 | 2,000 | 12 s |

### Bug 3: 1,000 rules that each except one host take four minutes

Each was meant to let one more host in, which is a mistake that this program is there to find:

    for i in range(1000):
        print(f"deny tcp from any except 10.1.{i // 100}.{i % 100 * 2 + 1} to any port 22")

It should take seconds. Lines 1 and 2 are the only hiders of each of the other 998. With
`deny tcp from any to any port 22` put in as line 3, they get the same hiders in 0.1 seconds.
README.md allows more than the square "if many of them cross", but its slow cases have 10,000 rules
and take 20 to 27 seconds. The report is right, but twice the rules take eight times as long:

| Rules | Time |
|-|-|
| 200 | 2 s |
| 400 | 18 s |
| 1,000 | 251 s |

It comes sooner if each exception also names a group. With `except @admins,HOST` and 300 admins,
`stet build`'s program took 53 seconds for 300 rules.
