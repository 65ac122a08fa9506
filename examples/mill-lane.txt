building Mill Lane 4

cable street from incoming to hall
  tube blue 2
cable riser from hall to landing
  tube blue 4
  tube orange red green blue yellow  # an old tube, with colors of its own
  broken blue.2
cable drop-2A from landing to apartment 2A
  tube white 1
cable drop-2B from landing to apartment 2B
  tube white 1

enclosure hall Under the stairs
  splitter S1 1:2
  splice street.blue.1 to S1.in
  splice S1.1-2 to riser.blue.1-2

enclosure landing
  splice riser.blue.1 to drop-2A.white.1
  splice riser.blue.orange to drop-2B.white.1
