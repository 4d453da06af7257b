.count-row label {
  display: grid;
  grid-template-columns: minmax(0, 1fr) 7.5rem minmax(4rem, auto);
  align-items: center;
  gap: 0.5rem;
}

.count-row strong, .count-row label small { display: block }
.count-row .input { width: 100%; min-height: 2.75rem }
.count-row input { width: 100%; min-width: 0; text-align: end }
.count-row .number { text-align: end }

.count-total {
  display: flex;
  justify-content: space-between;
  max-width: none;
  padding-top: 0.75rem;
  border-top: 1px solid var(--border);
  font-weight: 600;
}
