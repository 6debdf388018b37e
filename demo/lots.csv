id,supplier,item,units,unit_cost,bought,store,arrived
L1,Acme,kettle,40,20.00,2026-01-05,North,2026-01-08
L2,Acme,kettle,100,20.00,2026-02-20,North,2026-02-23
L3,Acme,kettle,50,17.00,2026-03-08,South,2026-03-12
L4,Bolt,drill,20,80.00,2026-03-01,South,2026-03-03
