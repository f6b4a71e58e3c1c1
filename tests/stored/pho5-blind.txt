2000 clicks, SHA-256 4c408031b1acab22f95a99f6563f10cde318f4cc5fb41bbcc4a5a44bb7ab4b1a
2000 clicks, period 12500.370019495487, channel/blind/partner 1/100/- 0/100/-
