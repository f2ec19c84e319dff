# A sample capture. Each line is TIME PORT KIND [DETAIL].
2027-01-07T10:00:00.120Z Gi1/0/7 crc len=1518 src=00:1b:44:11:3a:b7
1799316000480 Gi1/0/7 framing
2027-01-07T10:00:02.310Z Gi1/0/7 crc len=1518 src=00:1b:44:11:3a:b7
2027-01-07T10:00:03.000Z Gi1/0/12 runt len=42
2027-01-07T10:00:06.950Z Gi1/0/7 crc len=590 src=00:1b:44:11:3a:b7

2027-01-07T10:04:11.020Z Gi1/0/7 crc len=1518 src=00:1b:44:11:3a:b7
2027-01-07T10:04:11.400Z Gi1/0/7 framing
2027-01-07T10:07:30.000Z Te1/1/1 giant len=9216 vlan=40
2027-01-07T10:07:30.250Z Te1/1/1 giant len=9216 vlan=40

# This frame arrived late, and belongs to the port's second episode.
2027-01-07T10:04:10.700Z Gi1/0/7 crc len=64 src=00:1b:44:11:3a:b7
2027-01-07T11:15:42.800+01:00 Gi1/0/12 runt len=38
