1500 clicks, SHA-256 4e4225e98bcbda765d3c793124eadb6c2d92da5191a82a85e631044ca599f8b3
1500 clicks, period 12500.371226668358, channel/blind/partner 1/4/- 2/7/-
