# A small firewall in which every rule matters.
deny  any    from 203.0.113.0/24 to any
allow tcp    from any to any port 443
allow tcp    from 192.168.0.0/16 to any port 22
allow udp    from any port 53 to any port 1024-65535
allow icmpv6 from fe80::/10 to any
deny  any    from any to any
