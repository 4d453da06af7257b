.my-turn { border-color: var(--latte); background: var(--paper) }

.shopper { display: flex; align-items: center; gap: 0.75rem; overflow-wrap: anywhere }
.shopper strong { display: block; font: 700 1.375rem / 1.25 var(--font-heading) }
.shopper small { color: var(--muted-foreground) }
