supplier,starts,ends,window_days
Acme,2026-01-01,,60
Bolt,2026-01-01,2026-12-31,30
