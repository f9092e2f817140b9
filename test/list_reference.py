#!/usr/bin/env python3
"""Compares the report on random firewalls with lists, groups and exceptions with a plain simulation.

The simulation tries a packet of every kind that the words below can tell apart. A set of packets is
an integer, with a bit for each. It then acts on the report, and checks that no fate has changed.
"""
import collections
import functools
import ipaddress
import itertools
import os
import random
import re
import subprocess

NUMBERS = {"icmp": 1, "tcp": 6, "6": 6, "udp": 17, "icmpv6": 58}
NAMES = [f"g{number}" for number in range(11)]  # Without its @, a group's name is an unreadable address.
UNREADABLE = ["10.0.0.256", "printer"] + NAMES
WORDS = {
    "protocols": ["tcp", "6", "udp"],
    "addresses": ["any", "0.0.0.0/0", "10.0.0.0/30", "10.0.0.0/31", "10.0.0.1", "10.0.0.3", "::/0", "::/127", "::1"],
    "ports": ["0-65535", "0-23", "22", "23", "22-65535", "65535"],
}
FIELDS = ["protocol", "source", "source port", "destination", "destination port"]
TITLES = [
    "Blocking rules hidden by permissive ones",
    "Blocking rules with items hidden by permissive ones",
    "Permissive rules hidden by blocking ones",
    "Other unreachable rules",
    "Undecided rules",
    "Reachable rules",
]
PORTS = [0, 22, 23, 24, 65535]
HOSTS = [[ipaddress.ip_address(f"{stem}{last}") for last in range(count)] for stem, count in (("10.0.0.", 5), ("::", 3))]
PACKETS = [each for hosts in HOSTS for each in itertools.product([0, 1, 6, 17, 58], hosts, PORTS, hosts, PORTS)]


@functools.cache
def admits(field, word, value):
    if word == "any" or word in UNREADABLE:
        return True
    if field == 0:
        return NUMBERS[word] == value
    if field in (1, 3):
        return value in ipaddress.ip_network(word)
    return int(word.split("-")[0]) <= value <= int(word.split("-")[-1])


@functools.cache
def packets_with(field, word):
    return sum(1 << at for at, packet in enumerate(PACKETS) if admits(field, word, packet[field]))


def is_odd(packet):
    return packet[0] == (58 if packet[1].version == 4 else 1)


SENSIBLE = sum(1 << at for at, packet in enumerate(PACKETS) if not is_odd(packet))


def union(sets):
    return functools.reduce(int.__or__, sets, 0)


Group = collections.namedtuple("Group", "line kind parts")


def expand(parts, groups):
    """Returns the parts, with each @NAME followed by all that it stands for."""
    return [each for part in parts for each in [part] + (expand(groups[part].parts, groups) if part in groups else [])]


def read_rule(line, text, parts, groups):
    lists = [[[word for word in dict.fromkeys(expand(each, groups)) if word not in groups] for each in pair] for pair in parts]
    return Rule(line, text, lists, parts)


class Rule:
    """`lists` has the words and the exceptions of each field, and `parts` has them before groups are opened."""

    def __init__(self, line, text, lists, parts=None):
        self.line, self.text, self.lists, self.parts, self.action = line, text, lists, parts, text.split()[0]
        self.unreadable = [word for pair in lists for words in pair for word in words if word in UNREADABLE]
        self.known = [(words, [word for word in but if word not in UNREADABLE]) for words, but in lists]
        self.by_field = [
            union(packets_with(field, word) for word in words) & ~union(packets_with(field, word) for word in but)
            for field, (words, but) in enumerate(self.known)
        ]
        self.packets = functools.reduce(int.__and__, self.by_field)

    def matches(self, packet):
        return all(
            any(admits(field, word, packet[field]) for word in words)
            and not any(admits(field, word, packet[field]) for word in but)
            for field, (words, but) in enumerate(self.known)
        )

    def with_words(self, field, words):
        return Rule(self.line, self.text, [(words if at == field else own, but) for at, (own, but) in enumerate(self.lists)])


def packet_in(line, candidates):
    protocol, *ends = re.search(r"(\S+) from (\S+)(?: port (\S+))? to (\S+)(?: port (\S+))?$", line).groups("0")
    packet = [NUMBERS.get(protocol) or int(protocol)]
    packet += [read(word) for read, word in zip([ipaddress.ip_address, int] * 2, ends)]
    assert is_odd(packet) == (not candidates & SENSIBLE)
    return packet


def check_verdict(rule, earlier, lines):
    """Checks the lines below a rule or an item. Returns its verdict, and the actions of its hiders."""
    if rule.unreadable:
        assert lines == [f'"{word}" isn\'t an IPv4 or IPv6 address' for word in rule.unreadable]
        return "undecided", set()
    if not rule.packets:
        why = "one address is IPv4 and the other is IPv6" if all(rule.by_field) else "an exception leaves nothing"
        assert lines == [f"matches no packet, since {why}"]
        return "unreachable", set()
    if reaching := rule.packets & ~union(other.packets for other in earlier):
        packet = packet_in(lines[0], reaching)
        assert len(lines) == 1 and rule.matches(packet) and not any(other.matches(packet) for other in earlier)
        return "reachable", set()

    left, hiders = rule.packets, []
    for other in earlier:
        if not other.unreadable and (taken := left & other.packets):
            hiders.append((other, taken))
            left &= ~taken
    if left:
        suspects = [other for other in earlier if left & other.packets]
        assert lines in [[f"may be hidden by an unreadable rule, such as line {each.line}: {each.text}"] for each in suspects]
        return "undecided", set()

    assert lines[::2] == [f"hidden by line {hider.line}: {hider.text}" for hider, _ in hiders]
    for (hider, taken), line in zip(hiders, lines[1::2], strict=True):
        packet = packet_in(line, taken)
        matching = [other for other in earlier if other.matches(packet)]
        assert rule.matches(packet) and next(other for other in matching if not other.unreadable) is hider
        assert (f"unless unreadable line {matching[0].line} " in line) == (matching[0] is not hider)
    return "unreachable", {hider.action for hider, _ in hiders}


def check_entry(rule, earlier, entry):
    """Returns the rule's section, whether anything is amiss, and what's left of it after a cleanup."""
    own, *named = re.split(r"\n    (?=\S.* is (?:unreachable|undecided)\n)", entry)
    verdict, actions = check_verdict(rule, earlier, own.split("\n    ")[1:])
    if verdict != "reachable":
        assert not named
        if verdict == "undecided":
            return 4, True, rule
        return (3 if actions <= {rule.action} else 0 if rule.action == "deny" else 2), True, None

    section, is_amiss, kept = 5, bool(named), rule
    for field, (words, _) in enumerate(rule.lists):
        for word in words:
            cut_down = rule.with_words(field, [word])
            if not cut_down.packets or cut_down.packets & ~union(other.packets for other in earlier):
                continue
            heading, *lines = named.pop(0).split("\n      ")
            verdict, actions = check_verdict(cut_down, earlier, lines)
            assert heading == f"{FIELDS[field]} {word} is {verdict}"
            if verdict == "unreachable":
                kept = kept.with_words(field, [each for each in kept.lists[field][0] if each != word])
            if rule.action == "deny" and "allow" in actions:
                section = 1
    assert not named
    return section, is_amiss, kept


def fates(rules):
    decided = {"allow": 0, "deny": 0}
    for rule in rules:
        decided[rule.action] |= rule.packets & ~union(decided.values())
    return decided


def is_unreachable(rule, earlier):
    return not rule.unreadable and not rule.packets & ~union(other.packets for other in earlier if not other.unreadable)


def can_strike(word, name, rules, groups):
    for at, rule in enumerate(rules):
        taken = union(other.packets for other in rules[:at] if not other.unreadable)
        for field, (parts, but) in enumerate(rule.parts):
            if name in expand(but, groups):
                wide = Rule(rule.line, rule.text, [(words, []) for words, _ in rule.lists])
                if wide.packets & packets_with(field, word) & ~taken:
                    return False
            if name in expand(parts, groups):
                cut_down = rule.with_words(field, [word])
                if cut_down.packets & ~(0 if cut_down.unreadable else taken):
                    return False
    return word not in UNREADABLE


def under_bare_names(rules, groups):
    """Returns all that the lists could gain if each forgotten @ were put back."""
    lists = [parts for rule in rules for pair in rule.parts for parts in pair] + [group.parts for group in groups.values()]
    names = [f"@{word}" for parts in lists for word in parts if word in UNREADABLE]
    return expand([name for name in names if name in groups and groups[name].kind == "addresses"], groups)


def check_groups(sections, rules, groups):
    """Checks the section on groups, and takes it out of the list."""
    entries, struck, spared = [], {}, under_bare_names(rules, groups)
    for name, group in groups.items():
        own = [] if name in spared else [word for word in dict.fromkeys(group.parts) if word not in groups]
        words = [word for word in own if can_strike(word, name, rules, groups)]
        struck[name] = group._replace(parts=[part for part in group.parts if part not in words])
        if words:
            entries.append(f"\n  line {group.line}: group {group.kind} {name[1:]}\n    unreachable: {','.join(words)}")
    if entries:
        section = sections.pop(-2 if sections[-1].startswith(TITLES[-1]) else -1)
        assert section == f"Groups with unreachable items ({len(entries)})" + "".join(entries)
    after = [read_rule(rule.line, rule.text, rule.parts, struck) for rule in rules]
    assert fates(after) == fates(rules)
    assert fates(new for at, new in enumerate(after) if not is_unreachable(rules[at], rules[:at])) == fates(rules)


def check(lines, rules, groups):
    """Returns the sections that the rules were put in."""
    run = subprocess.run([os.environ["PROGRAM"]], input="\n".join(lines), capture_output=True, text=True)
    printed, entries = run.stdout.split("\n\n")[:-1], []
    check_groups(printed, rules, groups)
    for section in printed:
        heading, *texts = section.split("\n  line ")
        entries += [(TITLES.index(heading.split(" (")[0]), int(text.split(":")[0]), text) for text in texts]
    assert entries == sorted(entries) and len(entries) == len(rules), run.stderr

    entries.sort(key=lambda entry: entry[1])
    sections, amiss, kept = zip(*(check_entry(rule, rules[:at], entries[at][2]) for at, rule in enumerate(rules)))
    assert list(sections) == [section for section, _, _ in entries] and run.returncode == any(amiss)
    assert fates(filter(None, kept)) == fates(rules)
    return set(sections)


def random_firewall(rng):
    lines, rules, groups = [], [], {}

    def random_list(kind, more_words=()):
        choices = WORDS[kind] + list(more_words) + [name for name in groups if groups[name].kind == kind] * 2
        parts = rng.choices(choices, k=rng.choice([1, 1, 2, 3]))
        if kind == "addresses" and rng.random() < 0.03:
            parts.insert(rng.randint(0, len(parts)), rng.choice(UNREADABLE[: len(groups) + 4]))
        return ",".join(parts), parts

    def random_field(lead, kind, more_words=()):
        text, words = random_list(kind, more_words)
        if rng.random() < 0.85:
            return f"{lead} {text}", (words, [])
        exception, but = random_list(kind, more_words)
        return f"{lead} {text} except {exception}", (words, but)

    def random_ports(has_ports):
        return random_field(" port", "ports") if has_ports and rng.random() < 0.6 else ("", (["any"], []))

    # With so few rules, no run of hiders is shortened.
    for _ in range(rng.randint(1, 11)):
        if rng.random() < 0.3:
            kind, name = rng.choice(list(WORDS)), NAMES[len(groups)]
            text, parts = random_list(kind)
            lines.append(f"group {kind} {name} {text}")
            groups[f"@{name}"] = Group(len(lines), kind, parts)
        has_ports = rng.random() < 0.7
        texts, lists = zip(
            random_field(rng.choice(["allow", "deny"]), "protocols", [] if has_ports else ["any", "icmp", "icmpv6"]),
            random_field(" from", "addresses"),
            random_ports(has_ports),
            random_field(" to", "addresses"),
            random_ports(has_ports),
        )
        lines.append("".join(texts))
        rules.append(read_rule(len(lines), lines[-1], lists, groups))
    return lines, rules, groups


sections_seen = set()
for seed in range(1000):
    firewall = random_firewall(random.Random(seed))
    try:
        sections_seen |= check(*firewall)
    except Exception:
        print(f"seed {seed}:", *firewall[0], sep="\n")
        raise
assert len(sections_seen) == len(TITLES)
