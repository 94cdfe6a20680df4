shop,month,sales
High Street,2026-01,1000.00
Harbour,2026-01,600.00
High Street,2026-02,1030.00
Harbour,2026-02,602.00
Station,2026-02,150.00
High Street,2026-03,1010.50
Harbour,2026-03,580.70
Station,2026-03,700.00
High Street,2026-04,1061.00
Station,2026-04,735.00
Outlet,2026-05,2100.00
Outlet,2026-06,2400.00
Outlet,2026-07,2520.00
Pier,2026-07,300.00
Outlet,2026-08,2520.00
Pier,2026-08,800.00
Outlet,2026-09,1100.00
Pier,2026-09,816.00
Outlet,2026-10,2600.00
Pier,2026-10,840.00
