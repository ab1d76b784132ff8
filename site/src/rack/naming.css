form { gap: 0.4rem; max-width: none; }
.renaming { gap: 0.6rem; }
.entry { display: grid; grid-template-columns: minmax(0, 1fr) auto; gap: 0.5rem; }
.refusal { color: var(--bad); font-size: 0.875rem; font-weight: 600; }
p { overflow-wrap: anywhere; }
