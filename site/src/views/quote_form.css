.choices { display: flex; flex-wrap: wrap; align-items: end; justify-content: space-between; gap: 0.75rem }
.choices input { width: 8rem }
.loss { display: grid; gap: 0.25rem }
.loss p { margin: 0 }
