241 clicks, SHA-256 c8577b5d8791be30df1e56f5e601689936620f7ba715e23100a6ba87c59ac7a0
200 clicks
1 clicks
40 clicks
