id,item,units,from,to,shipped,arrived
T1,kettle,30,North,South,2026-03-09,2026-03-11
