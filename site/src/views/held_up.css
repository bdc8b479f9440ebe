.held-up { display: grid; gap: 0.4rem; overflow-wrap: anywhere }
