.balance-card { display: flex; flex-direction: column; gap: 0.75rem; align-self: stretch }
p { margin: 0 }
.balance { font: 700 2.75rem / 1.1 var(--font-heading) }
.buttons { margin-top: auto }
.buttons:empty { display: none }
