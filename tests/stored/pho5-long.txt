131772 clicks, SHA-256 cbd0339c7f5d553f2fbfc1ad514dca79955a119b40b68b33fc87ec09fbf284e9
131072 clicks, period 12500.369937755508, channel/blind/partner 0/2/1 1/2/0
700 clicks, period 12500.369948089123, channel/blind/partner 0/2/1 1/2/0
