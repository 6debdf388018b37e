id,item,units,store,sold
S1,kettle,30,North,2026-02-01
S2,kettle,25,North,2026-03-11
S3,kettle,15,South,2026-03-20
S4,drill,6,South,2026-03-09
