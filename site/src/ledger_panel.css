/* A long list's columns are 120 pixels each, which would put the profit and the win out of sight. */
.ledger :global(table) { min-width: 0; table-layout: auto }

.prize-won { display: block; color: var(--good); font-size: 0.75rem; line-height: 1.15; white-space: normal }
