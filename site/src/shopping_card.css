.my-turn { border-color: var(--latte); background: var(--paper) }

.shopper { display: flex; align-items: center; gap: 0.75rem; overflow-wrap: anywhere }
.shopper strong { display: block; font: 700 1.375rem / 1.25 var(--font-heading) }
.shopper small { color: var(--muted-foreground) }

.needs { margin: 0; padding: 0; list-style: none }
.needs:not(:has(li)) { display: none }

.needs li {
  display: flex;
  align-items: center;
  justify-content: space-between;
  margin: 0;
  padding-block: 0.2rem;
  border-top: 1px dashed color-mix(in srgb, currentColor 20%, transparent);
  overflow-wrap: anywhere;
}

.new-need { display: grid; grid-template-columns: 1fr auto; align-items: start; gap: 0.5rem }
.new-need input { width: 100% }
