/* A reversed row starts out scrolled to its end, where the newest bars are. */
.price-chart { display: flex; flex-direction: row-reverse; overflow-x: auto }

ol { display: flex; flex: 1 0 auto; margin: 0; padding: 0; list-style: none }
li { flex: 1; min-width: 3.6rem; margin: 0 }

a {
  display: grid;
  gap: 0.4rem;
  padding-block: 1.75rem 0.4rem;
  border-radius: 0.5rem;
  color: var(--muted-foreground);
  text-align: center;
  text-decoration: none;
  outline-offset: -2px;
}

a:hover { background: var(--muted) }

.track {
  display: flex;
  align-items: end;
  justify-content: center;
  height: 9rem;
  border-bottom: 1px solid var(--border);
}

.bar, .no-bar { position: relative; width: 60%; max-width: 3.5rem; border-radius: 0.4rem 0.4rem 0 0 }
.bar { background: linear-gradient(var(--crema) 0.4rem, var(--latte) 0.4rem); print-color-adjust: exact }
.no-bar { height: 0.5rem; border: 1px dashed; border-bottom: 0 }

.figure {
  position: absolute;
  inset: auto -1rem calc(100% + 0.15rem);
  font-size: 0.8125rem;
  font-variant-numeric: tabular-nums;
}

li:last-child .bar { background: linear-gradient(var(--crema) 0.4rem, var(--espresso) 0.4rem) }
li:last-child a { color: var(--foreground); font-weight: 600 }
