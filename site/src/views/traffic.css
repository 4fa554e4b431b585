.row-buttons { display: flex; justify-content: end; gap: 0.25rem; }
.row-buttons button { margin: 0; }
