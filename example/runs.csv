run,height_mm,growth_mm
Computing,250,180
Philosophy,230,30
Art,380,60
Literature,220,45
History,260,120
