building Linden Court

cable street from incoming to basement
  tube blue 4

cable riser-1 from basement to floor-1
  tube blue 12
  tube orange 6
  broken blue.7  # drilled through when the intercom went in

cable riser-2 from floor-1 to floor-2
  tube blue 8
  tube orange 4

# An older cable, whose fibers follow the German color code.
cable old-riser from floor-2 to attic
  tube red red green blue yellow

cable drop-1A from floor-1 to apartment 1A
  tube white 2
cable drop-1B from floor-1 to apartment 1B
  tube white 2
cable drop-1C from floor-1 to apartment 1C
  tube white 2
cable drop-1D from floor-1 to apartment 1D
  tube white 2
cable drop-2A from floor-2 to apartment 2A
  tube white 1
cable drop-2B from floor-2 to apartment 2B
  tube white 1
cable drop-2C from floor-2 to apartment 2C
  tube white 1
cable drop-2D from floor-2 to apartment 2D
  tube white 1
cable drop-2E from floor-2 to apartment 2E
  tube white 1
cable drop-3A from attic to apartment 3A
  tube white 2
cable drop-3B from attic to apartment 3B
  tube white 2
cable drop-3C from attic to apartment 3C
  tube white 2

enclosure basement Meter room, left of the door
  splitter S1 1:16
  splice street.blue.1 to S1.in
  splice S1.1-8 to riser-1.blue.1-8
  splice S1.10 to riser-1.orange.1
  splice street.blue.2 to riser-1.orange.4

enclosure floor-1 Stairwell, above the fuse box
  splice riser-1.blue.1 to drop-1A.white.1
  splice riser-1.blue.2 to drop-1B.white.1
  splice riser-1.blue.3 to drop-1C.white.orange
  splice riser-1.blue.4 to drop-1D.white.1
  splice riser-1.blue.5-6 to riser-2.blue.1-2
  splice riser-1.orange.1 to riser-2.blue.3  # goes round the break
  splice riser-1.blue.8-12 to riser-2.blue.4-8
  splice riser-1.orange.3-4 to riser-2.orange.2-1
  splice riser-1.orange.5 to riser-1.orange.6  # a loop, left over from a test

enclosure floor-2 Stairwell, behind the hatch
  splice riser-2.blue.1 to drop-2A.white.1
  splice riser-2.blue.2 to drop-2B.white.1
  splice riser-2.blue.3 to drop-2C.white.1
  splice riser-2.blue.4 to drop-2D.white.1
  splice riser-2.blue.5 to drop-2E.white.1
  splice riser-2.orange.1-2 to old-riser.red.1-2

enclosure attic Beside the water tank
  splitter S2 1:4
  splice old-riser.red.red to S2.in
  splice S2.1 to drop-3A.white.1
  splice S2.2 to drop-3B.white.1
