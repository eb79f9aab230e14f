child,born
Ava Lee,2026-06-01
Ben Ortiz,2025-03-14
Cy Novak,2025-01-22
Dee Shah,2024-11-30
Eli Brown,2024-09-09
Fay Kim,2026-02-17
