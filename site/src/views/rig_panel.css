header { display: flex; align-items: center; justify-content: space-between; gap: 0.5rem }
header h2 { font-size: 1.25rem }
