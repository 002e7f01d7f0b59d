ul { display: grid; gap: 0.5rem; margin: 0; padding: 0 }
li { display: flex; align-items: center; gap: 0.6rem; margin: 0 }
p { margin: 0; font-size: 0.95rem; line-height: 1.3 }
small { display: block }
.token { display: grid; place-items: center; flex: none; width: 1.8rem; height: 1.8rem; color: white; background: var(--tone); border-radius: 50% }
.missed .token { color: var(--muted-foreground); background: var(--accent) }
