# A cocoa buyer's member card. The taps are for one member in a season.
card 8 sectors 3 blocks 16 bytes

station office
station scale
station grader
station cashier

field member_id     4 bytes  read scale grader cashier  write office
field expires       2 bytes  read scale grader cashier  write office
field is_organic    1 bit    read scale grader cashier  write office
field name         16 bytes  read cashier               write office
field phone         6 bytes  read cashier               write office

field sack_count   10 bits   read grader cashier        write scale
field season_grams  4 bytes  read grader cashier        write scale
field last_grams    3 bytes  read grader cashier        write scale
field last_weighed  2 bytes  read grader cashier        write scale

field graded_sack  10 bits   read cashier               write grader
field grade         2 bits   read cashier               write grader
field moisture      7 bits   read cashier               write grader

field paid_grams    4 bytes                             write cashier
field paid_francs   4 bytes                             write cashier

together sack_count season_grams last_grams
together graded_sack grade moisture
together paid_grams paid_francs

transaction enroll at office  taps 1  write name phone is_organic expires member_id
transaction weigh  at scale   taps 40 read member_id expires sack_count season_grams write sack_count season_grams last_grams last_weighed
transaction grade  at grader  taps 12 read member_id sack_count write graded_sack grade moisture
transaction pay    at cashier taps 6  read member_id is_organic name season_grams grade paid_grams paid_francs write paid_grams paid_francs
