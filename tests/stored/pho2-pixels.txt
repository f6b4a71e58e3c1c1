2000 clicks, SHA-256 eb0553d05e6f8c43636f3da83885cc5e149cfc21ccb6d825b78a8e8587b8781b
2000 clicks, period 25000.01260918379, channel/blind/partner 30/16/- 15/14/- 32/16/- 37/6/- 53/9/- 28/21/- 39/8/- 51/9/- 58/6/- 52/4/- 3/49/- 50/32/- 59/39/- 23/4/- 42/14/- 54/10/-
