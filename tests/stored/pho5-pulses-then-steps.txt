3000 clicks, SHA-256 94d5acb055b9502547da906ebaf2e8f898bc70899e03f1e0d4a8ebaec3c33152
3000 clicks, period 12500.371241867542, channel/blind/partner 1/4/- 2/7/-
