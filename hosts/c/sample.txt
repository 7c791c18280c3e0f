# ARRIVAL_MS SENDER CODING_SCHEME_HEX HAS_HEADER USER_DATA_HEX [SENT_MS]

# A short message.
1000 254700000001 00 0 05d3303bfd06

# Two senders use reference 7 at once. One part comes twice, and a euro sign is split.
2000 254700000001 00 1 150500030702026030d0fa1e065dc36e757a5d07
2100 254700000002 00 1 120500030702019ce97619fe5e97c3a00d
2200 254700000001 00 1 150500030702026030d0fa1e065dc36e757a5d07
2300 254700000002 00 1 12050003070202ca32180b149e87ddf432
2400 254700000001 00 1 12050003070201a8f57618b49ca341b11a

# Sixteen-bit text with a wide reference, cut in the middle of an emoji.
3000 254700000003 08 1 13060804012c0202dcb0002000730061006e0061
3100 254700000003 08 1 17060804012c0201004100730061006e007400650020d83d

# A part that was cut short, and a message that never gets its second part.
4000 254700000003 00 1 10050003090302f26150bd5d6e
4100 254700000003 00 1 0c050003090303d6e539fa0d
4200 254700000003 00 1 1105000309030198697818244eb3d320

# A reference is reused while its last message is still waiting, so part 2 could be from either.
70000 254700000002 00 1 0f050003080201a8f5761854838100
75000 254700000002 00 1 10050003080201a8f576189483c140
75100 254700000002 00 1 0e050003080202d6f73028c84e03

# The first message on reference 7 is still remembered, and this one ends the same way.
75200 254700000001 00 1 11050003070201a8f57618b49ca34132
75300 254700000001 00 1 150500030702026030d0fa1e065dc36e757a5d07

# The stream ends before this message does.
76000 254700000001 00 1 0a050003080202d8e537

# Sent times tell three messages on one reference apart. Two end alike, and one has lost a part.
77000 254700000004 00 1 10050003070201a8f576181483c140 0
77100 254700000004 00 1 0e050003070201a8f57618540301 -20001
77200 254700000004 00 1 0e050003070202d6f73028c84e03 20001
77300 254700000004 00 1 0e050003070202d6f73028c84e03 10000
77400 254700000004 00 1 0e050003070202d6f73028c84e03 10000
77500 254700000004 00 1 11050003070201a8f576189483c16020 20001

# With a sent time, a short message can be seen to be a retransmission too.
78000 254700000001 00 0 05d3303bfd06 9223372036854775807
78100 254700000001 00 0 05d3303bfd06 9223372036854775807

# One customer's parts take three routes, and a phone abroad has the same last nine digits.
79000 0712345678 00 1 10050003070201a8f576181483c140
79100 +255712345678 00 1 0e050003070202d6f73028c84e03
79200 +254712345678 00 1 0e050003070202d6f73028c84e03
79300 712345678 00 1 10050003070201a8f576181483c140
