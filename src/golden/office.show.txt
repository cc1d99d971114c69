series 1: Call
  every 2 weeks on Mon,Sun at 09:00 -11:00 for 60 min, in weeks that begin on Sun
  from Mon 2027-01-04 until Sun 2027-02-07, 5 occurrences
  #3 Mon 2027-01-18 canceled
  #5 Mon 2027-02-01 changed to Thu 2027-02-04 14:15 -11:00, 90 min, Budget
series 2: Call
  every 2 weeks on Mon,Sun at 09:00 -11:00 for 60 min, in weeks that begin on Sun
  from Mon 2027-02-08 until Sat 2027-03-13, 4 occurrences
  #4 Mon 2027-03-01 canceled
series 3: Fono, Sāmoa
  4 individual meetings at 09:00 -11:00 for 30 min
  from Wed 2027-03-31 until Fri 2027-07-30, 4 occurrences
  #1 Mon 2027-04-12
  #2 Mon 2027-05-10
  #3 Mon 2027-06-07 canceled
  #4 Mon 2027-07-12
series 4: Audit
  every 5 days at 23:59 -09:30 for 60 min
  from Sun 2027-08-01 until Fri 2027-08-06, 2 occurrences
  held: Tue 2027-08-03 canceled
  held: Thu 2027-08-05 changed to Thu 2027-08-05 08:00 -09:30, 60 min, Audit
series 5: Rent
  every 2 months on day 15 at 09:00 +13:00 for 60 min
  from Sat 1969-11-01 until Sat 1970-01-31, 2 occurrences
series 6: Payroll
  every month on the last day at 09:00 +13:00 for 60 min
  from Sat 2028-01-01 until Tue 2028-02-29, 2 occurrences
series 7: Board
  every month on the 2nd Wed at 09:00 +13:00 for 60 min
  from Wed 2028-03-01 until Sun 2028-04-30, 2 occurrences
series 8: Drinks
  every month on the last Fri at 09:00 +13:00 for 60 min
  from Mon 2028-05-01 until Fri 2028-06-30, 2 occurrences
series 9: Watch
  every week on Tue,Thu,Sat at 09:00 +13:00 for 60 min
  from Sat 2028-07-01 until Thu 2028-07-06, 3 occurrences
