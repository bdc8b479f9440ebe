article { padding-top: 0.8rem; border-top: 1px solid var(--line); overflow-wrap: anywhere; break-inside: avoid }
article p { margin-top: 0.25rem }
h3 { font-size: 1.1rem }

@media print {
  .panel.history { break-inside: auto }
}
