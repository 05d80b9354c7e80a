date,open,high,low,close,volume,expiry
2026-02-11,70.00,71.00,69.00,70.50,900,2026-02-20
2026-02-12,70.50,72.00,70.00,71.25,800,2026-02-20
2026-02-13,71.00,72.00,70.00,71.00,400,2026-02-20
2026-02-17,71.00,71.00,69.00,69.50,200,2026-02-20
