/* It stays in sight, since the purchase that was moved may be far down a list. */
.recount-offer { position: sticky; top: 4.5rem; z-index: 2; display: flex; align-items: center; justify-content: space-between; gap: 0.5rem }
.recount-offer p { margin: 0 }
.recount-offer button { flex: none; margin: 0 }
