card 4 sectors 2 blocks 8 bytes   # blocks in each sector, and bytes in each block
station office
station scale

field member 4 bytes read scale write office
field sacks 10 bits write scale
field grams 3 bytes write scale
field day 2 bytes write scale
together sacks grams

transaction enroll at office taps 1 write member
transaction weigh at scale taps 40 read member sacks grams write sacks grams
