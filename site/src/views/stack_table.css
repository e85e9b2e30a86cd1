header { display: flex; flex-wrap: wrap; gap: 0.5rem; align-items: center; justify-content: space-between }
input[inputmode] { width: 6rem; font-variant-numeric: tabular-nums; text-align: end }
