.help { width: 36rem; }
h2 { outline: none; }
ol { display: grid; gap: 0.5rem; }
