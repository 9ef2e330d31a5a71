.family { display: grid; gap: .6rem }
.family:not(:has(label)) { display: none }
.family label { display: flex; justify-content: space-between; align-items: center; font-weight: 400 }
.family .input { flex: none; width: 8.5rem }
