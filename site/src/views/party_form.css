.entries { display: grid; gap: 0.5rem; outline: none }
.entry { display: grid; grid-template-columns: minmax(0, 1fr) 5.5rem auto; gap: 0.5rem; align-items: center }
