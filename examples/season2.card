card 4 sectors 2 blocks 8 bytes
station office
station scale
station grader

field member 4 bytes read scale grader write office
field village 2 bytes read scale grader write office
field sacks 10 bits write scale   # retired
field grams 3 bytes write scale
field day 2 bytes write scale
field grade 2 bits write grader

transaction enroll at office taps 1 write member village
transaction weigh at scale taps 40 read member grams write grams
transaction judge at grader taps 12 read member village write grade
