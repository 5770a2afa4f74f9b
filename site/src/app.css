.app { max-width: 120rem; margin-inline: auto; padding: 0 1rem 2rem; }
