@import "stet/look";

@palette { color: #5b3fa8; gray: warm }

:root {
  --font-serif: "Iowan Old Style", Charter, "Bitstream Charter", Georgia, serif;
  --font-code: ui-monospace, "SF Mono", Menlo, Consolas, monospace;
}

/* Text. A name or a web address may have no spaces, so any word may break outside a table. */
body { overflow-wrap: anywhere }
table { overflow-wrap: normal }
h1, h2, .brand { font-family: var(--font-serif) }
h1 { font-size: 2rem }
h2, .brand { font-size: 1.25rem }
.module-name { font-family: var(--font-code); overflow-wrap: anywhere }
:is(.module-name, .name, .subject):any-link:not(:hover) { text-decoration: none }
.name { color: inherit; font-weight: 550 }
.imported-by { display: block; font-weight: normal }
.hint { display: block; margin-top: 0.25rem; color: var(--muted-foreground) }

/* The bar on top. The user's name and the links' icons give way, so that Sign out stays in view. */
.own-name { max-width: 10rem; overflow: hidden; text-overflow: ellipsis }

@media (max-width: 58rem) {
  .own-name { display: none }
}

@media (48rem < width <= 68rem) {
  .shell > header nav svg { display: none }
}

/* A screen's frame */
.with-aside {
  display: grid;
  grid-template-columns: minmax(0, 1fr);
  gap: 2rem;
  align-items: start;
  margin-top: 2rem;
}
.with-aside > div { gap: 2rem }
.with-aside section { display: grid; gap: 0.75rem; grid-template-columns: minmax(0, 1fr) }
:is(.with-aside section, .module-card, .history li) > * { margin-block: 0 }
aside h2 { display: flex; align-items: center; gap: 0.5rem }
.with-aside :is(.list, .row):empty { display: none }
.reminder { max-width: none }
.reminder + .stats { margin-top: 2rem }
.form-dialog { width: 30rem }
.form-dialog [role=combobox], .sign-in button { width: 100% }

@media (min-width: 68rem) {
  .with-aside { grid-template-columns: minmax(0, 1fr) 20rem }
}

/* A module's cover */
.module-cards {
  display: grid;
  grid-template-columns: repeat(auto-fill, minmax(min(19rem, 100%), 1fr));
  gap: 1rem;
}
.module-card { display: flex; flex-direction: column; gap: 0.875rem }
.module-card .row { justify-content: space-between }
.module-card h3 { font-size: 1.05rem }
.card.module-card > .suggestion {
  display: flex;
  align-items: center;
  gap: 0.625rem;
  margin-top: auto;
  padding: 0.625rem 0.75rem;
  border-radius: var(--radius);
  background: var(--muted);
}
.suggestion button:not(:hover) { border: 1px solid var(--border); background: var(--card) }
.cover-banner {
  display: flex;
  flex-wrap: wrap;
  align-items: center;
  gap: 1rem 1.5rem;
  padding: 1rem 1.25rem;
  border: 1px solid var(--border);
  border-radius: var(--radius);
  background: var(--card);
}
.cover-banner :is(.reason, .returners) { margin-top: 0.25rem }

.seats { display: flex; flex-wrap: wrap; gap: 0.375rem }
.seat {
  display: grid;
  place-items: center;
  width: 2.5rem;
  height: 2.5rem;
  border: 2px solid var(--success-mark);
  border-radius: 50%;
}
.seat .avatar { width: 2rem; height: 2rem }
.seat-idle, .seat-retiring { border: 2px dotted var(--warning-mark) }
.seat-closed { border: 2px dotted var(--muted-foreground); opacity: 0.6 }
:is(.seat-idle, .seat-retiring, .seat-closed) .avatar { filter: grayscale(1) }
.seat-vacant { border: 2px dashed var(--destructive); color: var(--destructive) }

/* Rows about people */
.with-avatar { display: inline-flex; align-items: center; gap: 0.625rem }
.person { flex: 1 1 8rem; min-width: 0 }
.person small { display: block; white-space: normal; color: var(--muted-foreground) }
.maintainers > header { display: flex; align-items: center; justify-content: space-between }
.list > li { flex-wrap: wrap; align-items: center; gap: 0.5rem 0.75rem }
.rank {
  width: 1.25rem;
  color: var(--muted-foreground);
  font: 600 1.1rem var(--font-serif);
  text-align: center;
}
.recent { min-width: 4.25rem; color: var(--muted-foreground); text-align: end; white-space: nowrap }
.recent b { color: var(--foreground) }
.standing-column { min-width: 7rem }
.list > li > .buttons {
  display: flex;
  flex: 0 0 6.5rem;
  justify-content: end;
  gap: 0.25rem;
  margin-inline-start: auto;
}
.badge.fading {
  background: none;
  color: var(--warning);
  box-shadow: inset 0 0 0 1px var(--warning-mark);
}
.return-hint { flex-basis: 100%; order: 1 }
.portrait { margin-inline-end: 0.5rem; width: 3.5rem; height: 3.5rem; font-size: 1.25rem }

.weeks { display: inline-flex; align-items: end; gap: 1px; height: 1.5rem }
.weeks > span { width: 4px; border-radius: 1px; background: var(--chart-1) }
.weeks > .week-0 { height: 2px; background: var(--border) }
.week-1 { height: 30% }
.week-2 { height: 55% }
.week-3 { height: 80% }
.week-4 { height: 100% }

@media (max-width: 48rem) {
  .weeks { display: none }
  .maintainers .person { flex-basis: 80% }
  .places .person { flex-basis: 100% }
  .places .list button, .maintainers li > button { order: 1; margin-inline-start: auto }
  .recent { min-width: 0 }
}

/* The history, as a timeline */
.history ol { margin: 0; padding: 0; list-style: none }
.history li {
  position: relative;
  margin: 0;
  padding-block: 0 0.875rem;
  padding-inline-start: 1.25rem;
}
.history li::before, .history li:not(:last-child)::after { content: ""; position: absolute }
.history li::before {
  inset-block-start: 0.45rem;
  inset-inline-start: 0;
  width: 7px;
  height: 7px;
  border-radius: 50%;
  background: var(--chart-1);
}
.history li::after {
  inset-block: 1.15rem -0.2rem;
  inset-inline-start: 3px;
  width: 1px;
  background: var(--border);
}
.history li:last-child { padding-block: 0 }

/* Importing reviews */
.import-source { --column-width: 22rem; align-items: start }
.import-source > form { max-width: none }
.import-source textarea { min-height: 7rem; max-height: 16rem; font-family: var(--font-code) }
.import-preview table { overflow-wrap: anywhere }
.import-preview .columns { --gap: 2rem; align-items: start }
.import-preview > footer { justify-content: end }
#import-step { outline: none; scroll-margin-top: 5rem }

/* Signing in */
.welcome {
  display: grid;
  grid-template-columns: repeat(auto-fit, minmax(min(20rem, 100%), 1fr));
  gap: 2.5rem;
  align-content: center;
  align-items: center;
  max-width: 60rem;
  min-height: 100dvh;
  margin-inline: auto;
  padding: 1.5rem;
}
.welcome h1 { font-size: clamp(2rem, 5vw, 3rem); line-height: 1.1 }
.welcome ul { display: grid; gap: 0.5rem; padding: 0; font-size: 1rem }
.welcome li, .wordmark { display: flex; align-items: center; gap: 0.625rem }
.welcome li svg, .wordmark { color: var(--primary-text) }
.wordmark { font: 700 1.5rem var(--font-serif) }
.sign-in { width: 100%; max-width: 24rem; margin-inline: auto }
.signed-out { visibility: hidden }
.sign-in-again { width: 26rem; border: 0; background: none; box-shadow: none }
.sign-in-again[open] { display: grid; gap: 1rem }
.sign-in-again > .row { order: -1 }
.sign-in-again::backdrop { background: var(--background) }
fieldset[name=code] { display: contents }
