ul { display: grid; gap: 8px; padding: 0; list-style: none }
strong { color: #ffb238 }
