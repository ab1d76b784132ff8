.delivery { grid-template-columns: auto minmax(0, 1fr); align-items: center; border-color: var(--rival); }
.pair { grid-column: 1 / -1; }
