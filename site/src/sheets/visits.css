form { flex-direction: row; }
input { flex: 1; min-width: 0; }
form button { flex: none; min-width: 5rem; margin: 0; }
