# Cairo forges a version, and then files an old one while both of the others are offline.
artwork "The Blue Heron"
museum Oslo
museum Lima
museum Cairo dishonest
deputy Notary for Lima
record Cairo 2027-03-01 2027-06-30

at 0 Oslo proposes Oslo 2027-07-01 2027-10-31
at 10 Lima proposes Lima 2027-11-01 2028-02-29
at 20 Oslo goes offline
at 20 Lima goes offline
at 25 Cairo forges version 3 Cairo 2027-11-01 2028-02-29
at 30 Cairo files version 1
at 60 Oslo comes online
