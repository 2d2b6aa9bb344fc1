.reason { display: grid; margin: 1rem 0 0; font-size: 0.85rem; line-height: 1.35; overflow-wrap: anywhere }
small { display: block; color: var(--muted-foreground); font-weight: 400 }

.differences { width: 100%; margin-top: 1.25rem; border-collapse: collapse; font-size: inherit }
tr { border-bottom: 1px solid var(--rule); break-inside: avoid }
th, td { height: auto; padding: 0.55rem 0.5rem; border: 0; color: inherit; font-size: inherit; line-height: 1.3; vertical-align: baseline }
th { font-weight: 400; text-align: start; white-space: normal }
tbody th { overflow-wrap: anywhere }
td, thead th + th { text-align: end; white-space: nowrap }
.difference { font-weight: 600 }

thead tr { border-color: var(--foreground) }
thead th { padding-block: 0 0.35rem; font-size: 0.72rem; font-weight: 600; letter-spacing: 0.08em; text-transform: uppercase }

.sums { break-inside: avoid }
.sums tr { border: 0 }
.sums th { color: var(--muted-foreground) }
.sums .grand { border-top: 2px solid var(--foreground) }
.sums .grand th { color: inherit; font-weight: 600 }
.grand .difference { font-size: 1.35rem; font-weight: 700 }

/* On a phone, a row's figures go below its name. */
@media screen and (max-width: 40rem) {
  .differences, thead, tbody { display: block }
  tr { display: flex; flex-wrap: wrap; gap: 0.25rem 0.5rem; padding-block: 0.5rem }
  th, td, thead th { flex: 1 1 0; padding: 0 }
  th:first-child { flex-basis: 100% }
  thead th:first-child { display: none }
  .grand .difference { font-size: inherit }
}
