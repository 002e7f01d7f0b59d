.fields { display: grid; grid-template-columns: repeat(auto-fit, minmax(14rem, 1fr)); gap: 1rem }

.deadline {
  display: grid;
  grid-template-columns: 1fr 1fr;
  gap: 0.75rem;
  padding: 1rem;
  text-align: center;
  background: var(--sand);
  border-radius: var(--radius);
}

.deadline p { grid-column: 1 / -1; margin: 0 }
figure { display: flex; flex-wrap: wrap; justify-content: center; align-items: center; gap: 0.5rem 1rem; margin: 0 }
figure svg { width: 5.5rem; fill: var(--paper); stroke: currentColor; stroke-width: 4; stroke-linecap: round }
figcaption { color: inherit }
figcaption b { display: block; font-size: 1.4rem }
