# A made-up provider north of Nairobi, with a few slips in its tables.

link nairobi ruiru
link nairobi kiambu
link kiambu  ruiru
link ruiru   thika
link kiambu  limuru

tower nairobi
  gateway 198.51.100.1 203.0.113.9
  route 10.20.0.0/16 via ruiru
  route 10.20.0.0/16 via kiambu    # the backup
  route 10.30.0.0/16 via kiambu

tower ruiru
  customer 10.20.1.0/24 Ruiru Market
  route 10.20.2.0/25 via thika     # the school's block has grown since
  route 0.0.0.0/0 via nairobi
  route 0.0.0.0/0 via kiambu       # the backup

tower thika
  customer 10.20.2.0/24 Thika High School
  route 0.0.0.0/0 via ruiru

tower kiambu
  route 10.20.0.0/16 via ruiru
  route 10.30.1.5/24 via limuru
  route 198.51.100.0/24 via nairobi
  route 203.0.113.0/24 via nairobi

tower limuru
  customer 10.30.0.0/23 Limuru Tea Estate
