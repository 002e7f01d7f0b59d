@import "stet/look";

@palette { color: #0b7480; gray: warm }

:root {
  --font-size: 16px;
  --font-heading: "Iowan Old Style", "Palatino Linotype", Palatino, Georgia, serif;
  --radius: 10px;
  --sand: light-dark(#fbf4e6, #12191c);
  --paper: light-dark(#fffefb, #1b2428);
  --coral: #e8604c;
}

html, body { background: var(--sand) }
h1, h2, h3 { font-family: var(--font-heading) }

.masthead, main { max-width: 78rem; margin-inline: auto; padding: 1.25rem clamp(0.75rem, 3vw, 2rem) }
.masthead { display: flex; align-items: center; gap: 0.8rem; padding-bottom: 0 }
.masthead > svg { width: 2.4rem; height: 2.4rem; flex: none; color: var(--primary-text) }
.masthead h1 { font-size: clamp(1.3rem, 4vw, 1.9rem); line-height: 1.1; margin: 0 }
.masthead p { margin: 0; font-size: 0.9rem; color: var(--muted-foreground) }

main { display: grid; grid-template-columns: minmax(0, 7fr) minmax(0, 5fr); gap: 1.25rem; align-items: start }
.column { display: grid; grid-template-columns: minmax(0, 1fr); gap: 1.25rem }

.panel {
  display: grid;
  grid-template-columns: minmax(0, 1fr);
  gap: 1rem;
  padding: clamp(1rem, 2.5vw, 1.5rem);
  background: var(--paper);
  border: 1px solid var(--border);
  border-radius: 16px;
}

.panel > h2 { font-size: 1.25rem; margin: 0 }

/* The desk stands under a striped awning with a scalloped edge. */
.desk { position: relative; gap: 1.4rem; padding-top: 4.25rem; overflow: clip }
.desk::before {
  content: "";
  position: absolute;
  inset: 0 0 auto;
  height: 46px;
  background:
    linear-gradient(90deg, var(--coral) 50%, #fde9cf 50%) 0 0 / 80px 25px repeat-x,
    radial-gradient(circle at 20px 24px, var(--coral) 19.5px, transparent 20.5px) 0 0 / 80px 46px,
    radial-gradient(circle at 60px 24px, #fde9cf 19.5px, transparent 20.5px) 0 0 / 80px 46px;
}

.desk form { max-width: none }

@media (width < 60rem) {
  main { grid-template-columns: minmax(0, 1fr) }
}

/* Each clock keeps its own color, wherever a time is shown. */
.ship-time { color: light-dark(#1f3f8f, #a3bcff) }
.island-time { color: light-dark(#a8440f, #ffb380) }

/* A pill is a label whose radio button or checkbox covers it, unseen. */
.pills { display: flex; flex-wrap: wrap; gap: 0.35rem }
.pill {
  position: relative;
  display: inline-flex;
  align-items: center;
  gap: 0.35rem;
  padding: 0.4rem 0.75rem;
  font-size: 0.875rem;
  border: 1px solid var(--input);
  border-radius: 2rem;
}

.pill input { position: absolute; inset: 0; width: 100%; height: 100%; margin: 0; opacity: 0; cursor: pointer }
.pill:hover { background: var(--selected) }
.pill:has(:checked) { color: var(--primary-foreground); background: var(--primary); border-color: var(--primary) }
.pill:has(:focus-visible) { outline: 2px solid var(--ring); outline-offset: 2px }

@media (forced-colors: active) {
  .pill:has(:checked) { border: 3px solid Highlight }
}

/* Each kind of tour keeps its own color too. */
.wish-snorkeling { --tone: #1479c9 }
.wish-thrills { --tone: #d93d36 }
.wish-rainforest { --tone: #1f8343 }
.wish-beach { --tone: #c47500 }
.wish-animals { --tone: #0b8a8f }
.wish-history { --tone: #8157c9 }
.wish-tasting { --tone: #c23f86 }
.wish-anything { --tone: #6b7480 }

/* A printout has only the day that's showing, to carry ashore. */
@media print {
  html, body { background: none }
  main { display: block }
  .desk { padding: 0; border: 0; border-radius: 0; background: none }
  .desk::before, .column, .board, .agent, .sent-ashore, .offer, [role="tablist"], button { display: none !important }
}
