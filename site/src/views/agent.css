.agent { display: flex; gap: 1.1rem; align-items: flex-start }
.portrait { width: 5.25rem; flex: none; border-radius: 50% }
.speech { flex: 1; min-width: 0 }
h2 { font-size: 1.6rem; line-height: 1.2; margin: 0.2rem 0 0.4rem; outline: none; scroll-margin-top: 12rem }
p { margin: 0; color: var(--muted-foreground) }

@media (width < 40rem) {
  .agent { gap: 0.75rem }
  .portrait { width: 3.25rem }
  h2 { font-size: 1.3rem }
}
