.pauses { display: grid; gap: 0.6rem; margin-top: 1rem }
header { display: flex; flex-wrap: wrap; align-items: center; justify-content: space-between; gap: 0.6rem 2rem; margin: 0 }
h2 { font-size: 1.15rem }
.dates { flex: 1 }
