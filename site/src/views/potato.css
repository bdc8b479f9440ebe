.potato { flex: none; width: var(--size, 1.9rem); height: auto }
.flesh { fill: #f9e7a9; stroke: #b07c42; stroke-width: 3.5 }
.ring { fill: none; stroke: #e9cd7c; stroke-width: 1.2 }
.shine { fill: none; stroke: #fffaea; stroke-width: 3; stroke-linecap: round }
.bruise { fill: #57499e; opacity: 0.62 }
.decay { fill: #a3411c }
.core { fill: #37190d }
