.receipt {
  align-self: start;
  padding: 1.5rem 1.5rem 2.25rem;
  background: var(--paper);
  font-family: ui-monospace, "SF Mono", Menlo, Consolas, "DejaVu Sans Mono", monospace;
  /* This cuts the torn edge along the bottom. */
  mask: conic-gradient(from -45deg at bottom, #0000, #000 1deg 89deg, #0000 90deg) 50% / 1rem 100%;
}

h2 {
  margin-bottom: 1rem;
  font: inherit;
  letter-spacing: 0.15em;
  text-align: center;
  text-transform: uppercase;
}

dl { display: grid; grid-template-columns: 1fr; gap: 0.5rem }
dl > div { display: flex; justify-content: space-between; gap: 1rem }
dt, dd { margin: 0; color: inherit; font: inherit }
.subtotal, .total { margin-top: 0.25rem; padding-top: 0.75rem; border-top: 1px dashed }
.total { font-size: 1.25rem; font-weight: bold }
