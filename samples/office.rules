# An office firewall after years of additions. The staff are in 10.1.0.0/16, the guests in
# 10.9.0.0/16, and the servers in 10.2.0.0/24 and 2001:db8:2::/64.

deny  tcp  from any to any port 23                        # no telnet
allow tcp  from any to 10.2.0.10 port 443                 # the web site
allow tcp  from any to 2001:db8:2::10 port 443
allow udp  from 10.0.0.0/8 to 10.2.0.53 port 53           # DNS
allow icmp from 10.0.0.0/8 to any

allow tcp  from 10.1.0.0/17 to 10.2.0.0/24                # the first floor
allow tcp  from 10.1.128.0/17 to 10.2.0.0/24              # the second floor
deny  any  from 10.9.0.0/16 to 10.0.0.0/8                 # guests stay out

deny  tcp  from 10.1.0.0/16 to 10.2.0.20 port 5432        # audit: no direct use of payroll
deny  any  from 2001:db8:bad::/48 to any                  # a scanner
allow tcp  from 10.9.0.0/16 to 10.2.0.30 port 631         # let guests print
allow udp  from 10.1.0.0/16 to 10.2.0.53 port 53          # DNS for the staff

allow udp  from 10.3.0.256 to 10.2.0.40 port 514          # the door system's log
allow udp  from 10.3.0.0/24 to 10.2.0.40 port 514         # the cameras' logs

deny  any  from any to any
