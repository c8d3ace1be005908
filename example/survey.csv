shelf,run,length_mm
A1,Computing,900
A2,Computing,880
A3,Philosophy,870
B1,Art,890
B2,Art,610
B3,Literature,400
C1,Literature,350
C2,Literature,300
C4,History,900
C5,History,900
