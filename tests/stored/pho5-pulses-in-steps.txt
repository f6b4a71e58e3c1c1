2000 clicks, SHA-256 2099d3af3f467c442af00185605d9368e752678fe5e2cc57e722d1a29c2cf948
2000 clicks, period 13157.895295880735, channel/blind/partner 1/3/2 2/4/-
