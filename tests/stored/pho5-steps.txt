2000 clicks, SHA-256 0319efa14a8022f313935d7f832160f3574fefd7bf8a6046446bede46a531e79
2000 clicks, period 12500.399993732572, channel/blind/partner 1/4/-
