date,open,high,low,close,volume,expiry
2026-02-11,71.00,72.00,70.00,71.50,300,2026-03-20
2026-02-12,71.50,73.00,71.00,72.50,600,2026-03-20
2026-02-13,72.00,73.00,71.00,72.75,700,2026-03-20
2026-02-17,72.00,73.00,70.00,71.00,950,2026-03-20
