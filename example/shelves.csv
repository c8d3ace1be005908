shelf,width_mm,clearance_mm
A1,900,280
A2,900,280
A3,900,280
A4,900,280
B1,900,400
B2,900,400
B3,900,400
C1,900,280
C2,900,280
C3,900,280
C4,900,280
C5,900,280
