2000 clicks, SHA-256 ff050754aa43d25038e72faf8044cbb8be5a8df8f1b78d36d1d012b61f742d3a
2000 clicks, period 25000.01422560215, channel/blind/partner 37/15/- 58/5/- 15/15/- 32/12/- 29/5/- 28/21/- 21/11/- 59/27/- 51/9/- 42/13/- 13/30/- 25/15/- 44/18/- 6/40/- 41/24/- 9/27/-
