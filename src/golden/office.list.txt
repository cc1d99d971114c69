Fri 1969-11-14 20:00 +00:00, 60 min, Rent (series 5 #1)
Wed 1970-01-14 20:00 +00:00, 60 min, Rent (series 5 #2)
Mon 2027-01-04 20:00 +00:00, 60 min, Call (series 1 #1)
Sun 2027-01-17 20:00 +00:00, 60 min, Call (series 1 #2)
Sun 2027-01-31 20:00 +00:00, 60 min, Call (series 1 #4)
Fri 2027-02-05 01:15 +00:00, 90 min, Budget (series 1 #5)
Sun 2027-02-14 20:00 +00:00, 60 min, Call (series 2 #1)
Mon 2027-02-15 20:00 +00:00, 60 min, Call (series 2 #2)
Sun 2027-02-28 20:00 +00:00, 60 min, Call (series 2 #3)
Mon 2027-04-12 20:00 +00:00, 30 min, Fono, Sāmoa (series 3 #1)
Mon 2027-05-10 20:00 +00:00, 30 min, Fono, Sāmoa (series 3 #2)
Mon 2027-07-12 20:00 +00:00, 30 min, Fono, Sāmoa (series 3 #4)
Mon 2027-08-02 09:29 +00:00, 60 min, Audit (series 4 #1)
Sat 2027-08-07 09:29 +00:00, 60 min, Audit (series 4 #2)
Sun 2028-01-30 20:00 +00:00, 60 min, Payroll (series 6 #1)
Mon 2028-02-28 20:00 +00:00, 60 min, Payroll (series 6 #2)
Tue 2028-03-07 20:00 +00:00, 60 min, Board (series 7 #1)
Tue 2028-04-11 20:00 +00:00, 60 min, Board (series 7 #2)
Thu 2028-05-25 20:00 +00:00, 60 min, Drinks (series 8 #1)
Thu 2028-06-29 20:00 +00:00, 60 min, Drinks (series 8 #2)
Fri 2028-06-30 20:00 +00:00, 60 min, Watch (series 9 #1)
Mon 2028-07-03 20:00 +00:00, 60 min, Watch (series 9 #2)
Wed 2028-07-05 20:00 +00:00, 60 min, Watch (series 9 #3)
