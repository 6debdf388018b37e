id,lot,units,store,shipped
V1,L4,2,South,2026-03-12
