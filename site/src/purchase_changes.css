.row-buttons { display: flex; flex: none; justify-content: end; gap: 0.25rem }
.row-buttons button { margin: 0 }
