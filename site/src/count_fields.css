/* The name gets the room that's left beside the field, and the value goes under the field. */
.count-row label { grid-template: auto 1fr / minmax(0, 1fr) 8.5rem; gap: 0.25rem 0.75rem }
.count-row .wrap { grid-area: 1 / 1 / 3; align-self: start }
.count-row .input { grid-area: 1 / 2; width: 100%; min-height: 2.75rem }
.count-row .number { grid-area: 2 / 2; text-align: end }
.count-row strong, .count-row label small { display: block }
.count-row label small { color: var(--muted-foreground) }
.count-row input { width: 100%; min-width: 0; text-align: end }
.count-row, .count-total { padding-top: 0.75rem; border-top: 1px solid var(--border) }
.count-row { margin-bottom: -0.5rem }
.count-total { display: flex; justify-content: space-between; max-width: none; font-weight: 600 }
