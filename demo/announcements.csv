supplier,item,effective,price
Acme,kettle,2026-03-10,18.00
Acme,kettle,2026-04-01,15.50
Bolt,drill,2026-03-15,72.00
