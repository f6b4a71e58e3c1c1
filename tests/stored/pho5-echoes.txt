1600 clicks, SHA-256 369d52a8b5024f0fcce6b791ced2cd4964955df220388851b58e0fba08a13809
1600 clicks, period 12500.37010115385, channel/blind/partner 3/0/- 1/5/2 2/5/-
