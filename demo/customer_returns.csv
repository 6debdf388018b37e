id,sale,units,store,returned
C1,S2,2,South,2026-03-25
