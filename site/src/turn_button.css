#kept { font-size: 1.1rem; font-variant-numeric: lining-nums }
