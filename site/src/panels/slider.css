label { gap: 0.15rem; }
label:not(:last-child) { margin-bottom: 0.75rem; }
b { margin-right: 0; }
