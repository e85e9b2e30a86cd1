ul { display: grid; gap: 0.3rem; margin: 0; padding: 0; outline: none; list-style: none }
li, form { display: flex; flex-direction: row; gap: 0.5rem; align-items: center }
li input, form input { flex: 1; width: 0 }
