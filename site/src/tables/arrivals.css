.moment { white-space: nowrap; }
