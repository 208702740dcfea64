ul { display: grid; gap: 0.2rem; margin: 0.5rem 0 0; padding: 0 }
li { display: flex; align-items: center; justify-content: space-between }
.program { display: block; padding-left: 1.15rem }
.learned { display: flex; gap: 0.25rem; align-items: center; justify-content: end }
