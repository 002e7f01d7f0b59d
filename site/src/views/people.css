.person-row {
  display: grid;
  grid-template-columns: 9rem minmax(0, 1fr);
  gap: 0.5rem 0.75rem;
  align-items: center;
  padding-block: 0.7rem;
  border-top: 1px solid var(--border);
}

.who { display: flex; align-items: center; gap: 0.5rem; overflow-wrap: anywhere }

@media (width < 40rem) {
  .person-row { grid-template-columns: minmax(0, 1fr) }
}
