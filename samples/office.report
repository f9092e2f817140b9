Blocking rules hidden by permissive ones (1)
  line 14: deny tcp from 10.1.0.0/16 to 10.2.0.20 port 5432
    hidden by line 10: allow tcp from 10.1.0.0/17 to 10.2.0.0/24
      which lets through tcp from 10.1.0.1 port 49152 to 10.2.0.20 port 5432
    hidden by line 11: allow tcp from 10.1.128.0/17 to 10.2.0.0/24
      which lets through tcp from 10.1.128.1 port 49152 to 10.2.0.20 port 5432

Permissive rules hidden by blocking ones (1)
  line 16: allow tcp from 10.9.0.0/16 to 10.2.0.30 port 631
    hidden by line 12: deny any from 10.9.0.0/16 to 10.0.0.0/8
      which blocks tcp from 10.9.0.1 port 49152 to 10.2.0.30 port 631

Other unreachable rules (1)
  line 17: allow udp from 10.1.0.0/16 to 10.2.0.53 port 53
    hidden by line 7: allow udp from 10.0.0.0/8 to 10.2.0.53 port 53
      which lets through udp from 10.1.0.1 port 49152 to 10.2.0.53 port 53

Undecided rules (2)
  line 19: allow udp from 10.3.0.256 to 10.2.0.40 port 514
    "10.3.0.256" isn't an IPv4 or IPv6 address
  line 20: allow udp from 10.3.0.0/24 to 10.2.0.40 port 514
    may be hidden by an unreadable rule, such as line 19: allow udp from 10.3.0.256 to 10.2.0.40 port 514

Reachable rules (10)
  line 4: deny tcp from any to any port 23
    reached by tcp from 192.0.2.1 port 49152 to 198.51.100.1 port 23
  line 5: allow tcp from any to 10.2.0.10 port 443
    reached by tcp from 192.0.2.1 port 49152 to 10.2.0.10 port 443
  line 6: allow tcp from any to 2001:db8:2::10 port 443
    reached by tcp from 2001:db8::1 port 49152 to 2001:db8:2::10 port 443
  line 7: allow udp from 10.0.0.0/8 to 10.2.0.53 port 53
    reached by udp from 10.0.0.1 port 49152 to 10.2.0.53 port 53
  line 8: allow icmp from 10.0.0.0/8 to any
    reached by icmp from 10.0.0.1 to 198.51.100.1
  line 10: allow tcp from 10.1.0.0/17 to 10.2.0.0/24
    reached by tcp from 10.1.0.1 port 49152 to 10.2.0.1 port 443
  line 11: allow tcp from 10.1.128.0/17 to 10.2.0.0/24
    reached by tcp from 10.1.128.1 port 49152 to 10.2.0.1 port 443
  line 12: deny any from 10.9.0.0/16 to 10.0.0.0/8
    reached by tcp from 10.9.0.1 port 49152 to 10.0.0.1 port 443
  line 15: deny any from 2001:db8:bad::/48 to any
    reached by tcp from 2001:db8:bad::1 port 49152 to 2001:db8::2 port 443
  line 22: deny any from any to any
    reached by tcp from 192.0.2.1 port 49152 to 198.51.100.1 port 443

15 rules: 3 unreachable, 2 undecided, 10 reachable
