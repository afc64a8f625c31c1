# Cairo vanishes, so version 3 can't be agreed, and the others close the record on version 2.
artwork "The Blue Heron"
museum Oslo
museum Lima
museum Cairo
record Oslo 2027-03-01 2027-06-30

at 0 Oslo proposes Lima 2027-07-01 2027-10-31
at 10 Cairo goes offline
at 20 Lima proposes Cairo 2027-11-01 2028-02-29
