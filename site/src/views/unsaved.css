.unsaved { position: sticky; top: 0; z-index: 1; flex-wrap: nowrap; font-size: 0.875rem }
button { flex: none }
