.forecast { display: flex; flex-wrap: wrap; align-items: center; justify-content: end; gap: 0 0.5rem }
.danger { background: #b3261e; color: #fff; font-weight: 600 }
