link nairobi thika                  # a radio link, which works both ways

tower nairobi                       # the lines below are this tower's
  gateway 198.51.100.1 203.0.113.9  # its own address, and then one on the internet
  route 10.20.1.0/24 via thika
  route 10.20.2.0/25 via thika      # the school's block has grown since

tower thika
  customer 10.20.1.0/24 Thika Market
  customer 10.20.2.0/24 Thika High School
  route 0.0.0.0/0 via nairobi
