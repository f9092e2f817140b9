# Reviews

## 2027-01-07, at 3315c06

One bug, in speed. No wrong verdict, wrong example or unsafe item was found.

Tried:
- 7,500 new random firewalls against test/list_reference.py's simulation, with more groups,
  exceptions and unreadable addresses than it draws. On 3,000 more, with `--max-boxes` from 0 to 5,
  striking all that was listed from the groups' lines changed no fate.
- Odd text: byte order marks, UTF-16, odd spaces and line breaks, control bytes, huge and padded
  numbers, malformed addresses and prefixes, keywords as addresses, and an empty file.
- Bad options, a folder, links, closed streams, a full disk, and the report piped back in.
- Some 40 large firewalls, with groups of up to 50,000 items. A dozen were also timed on d7454b3,
  the last commit before the ticket on groups.

### Bug: the section on groups can turn a report of 3 seconds into one of 2.5 minutes

The input is a blocklist with a tcp rule and a udp rule for each host, and later rules that also
except those hosts:

    hosts = [f"11.{i // 100}.{i % 100 * 2}.1" for i in range(5000)]
    print("group addresses bad " + ",".join(hosts))
    for host in hosts:
        print(f"deny tcp from {host} to any\ndeny udp from {host} to any")
    for i in range(2000):
        print(f"allow tcp,udp from any except @bad to 10.2.{i // 250}.{i % 250 + 1}")

It should take about as long as it did without the section, as TICKET.md ("Must hold") and rule 13
of NOTES.md say. For just this size, 2,000 rules that each name 5,000 unneeded hosts, README.md
gives 1.5 to 3.5 times as long. The report is right, but it took 15 to 45 times as long, and a
release build is no faster:

| Hosts | `allow` rules | At d7454b3 | Now |
|-|-|-|-|
| 1,000 | 300 | 0.24 s | 3.8 s |
| 5,000 | 300 | 1.2 s | 22 s |
| 5,000 | 2,000 | 3.3 s | 149 s |

With one `deny any` for each of 5,000 hosts, in place of the two rules, it's 3.5 s against 6.6 s.

### For the owner to decide

1. **A forgotten `@` gets a group that's in use listed as safe to strike.** With
   `group addresses admins 10.1.8.10,10.1.8.11` and `allow tcp from admins to any port 22`, the rule
   is undecided, but the group is listed with `unreachable: 10.1.8.10,10.1.8.11` and no warning.
   That follows the ticket, since no list names the group. But README.md then says to delete its
   line, which loses the hosts that the rule was meant for. Should it count as in doubt?
2. **A long list that's written out twice makes a huge report.** Take `deny any from LIST to any`,
   and below it the same rule with one more host. Each hidden item quotes the whole first rule. With
   5,000 hosts, the report was 356 MB and took 1 GB of memory. With 10,000, a file of 284 KB, it was
   1.4 GB and took 4 GB. With the 5,000 in a group, it's under 1 MB. README.md doesn't warn of this.
   Should a long rule be quoted in full each time?
3. **A large group at both ends of two rules is slow.** `allow tcp from @a to @a port 22` and then
   `allow tcp from @a to @a port 22,80` took 1 s for a group of 5,000, 12 s for 20,000 and 80 s for
   50,000, where the first rule alone took 0.5 s. README.md only warns of many earlier rules.
4. **Nothing says when the boxes run out for a group's items.** With `group ports p 22,23`,
   `deny tcp from any to any port 22`, the same for udp, and
   `allow tcp,udp from any to any port 0-100 except @p`, 22 is listed. With `--max-boxes 0` the
   section is gone, and no line is undecided. That's safe and documented, but the reader can't tell
   that a higher limit would list more.
5. **IPv4-mapped addresses get no warning in the report.** `deny any from @m to 192.0.2.0/24`, where
   `m` is `::ffff:10.0.0.2`, is called unreachable, and the item is listed under its group. On a
   firewall that matches IPv4 packets against such addresses, striking it lifts a block. This was
   settled for rules, and README.md warns of it, but it now applies to a group's items too.
