600 clicks, SHA-256 f0c922f1decbf2aa7b328df4cc5c492a061ed8cd5e180aa081f0c9de325c536f
600 clicks
