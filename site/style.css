@import "stet/look";

/* Indigo on warm paper. The text is a little large, since many of the neighbors are elderly. */
@palette { color: #2b4a80; gray: warm }

:root {
  --font-size: 16px;
  --radius: .625rem;
  --background: light-dark(#faf7f1, #171614);
  --leaf: light-dark(#2f7a4d, #6cc48f);
  --persimmon: light-dark(#d9731a, #f0a15c);
}

hgroup > p { max-width: 46rem }
.stats { margin-block-end: 1.5rem }
.stats dt + dd { font-size: 1.625rem }

/* A gray button looks disabled on this paper. */
button:not(.primary, .danger, .ghost, .link, .icon, [role]):not(th *, nav *) {
  border: 1px solid var(--input);
  background: var(--card);
}
.ghost.small { color: var(--primary-text) }

/* The bar along the top */
.brand { min-width: 0 }
.brand > span { overflow: hidden; text-overflow: ellipsis; white-space: nowrap }
.account-links > * { padding-inline: .5rem; white-space: nowrap }
.account-links { flex: none; flex-wrap: nowrap; --gap: 0 }
.account-links span {
  max-width: 9rem;
  overflow: hidden;
  text-overflow: ellipsis;
  white-space: nowrap;
}

@media (width < 78rem) {
  .account-links span { display: none }
}

/* On a tablet, a storekeeper's five links need the room. */
@media (48rem < width < 64rem) {
  header:has(nav > :nth-child(5)) :is(.brand > span, nav svg) { display: none }
}

/* Tables */
td.buttons .row { flex-wrap: nowrap; --gap: .125rem }
td .hint { margin-top: 0; font-weight: 400; white-space: normal; overflow-wrap: anywhere }

/* A role stays whole, and a badge that doesn't fit beside it goes under it. */
.role { white-space: nowrap }
td .row:has(> .role) { flex-wrap: wrap; row-gap: .25rem }

/* An order's row has too much for one line of buttons. Cancel stays in the last column. */
.order-buttons {
  display: grid;
  grid-template-columns: 1fr 1fr;
  gap: .25rem;
  padding-block: .25rem;
}
.order-buttons > button { padding-inline: .375rem; white-space: nowrap }
.order-buttons > .ghost { border: 1px solid var(--border) }
.order-buttons > button:last-of-type { grid-column-end: -1 }

@media (width >= 75rem) {
  .order-buttons { min-width: 11.5rem }
}

/* The smallest phones, and a tablet's table, have room for just one column. */
@media (width < 22rem), (48rem < width < 75rem) {
  .order-buttons { grid-template-columns: 1fr }
}

/* On a tablet, a row grows taller so that its buttons stay in view. */
@media (48rem < width < 75rem) {
  main :is(th, td) { min-width: 0; padding-inline: .375rem }
  td.buttons .row { flex-wrap: wrap; padding-block: .25rem }
  td .lot-lines > li { flex-direction: column-reverse; gap: 0 }
  table:has(.order-buttons) :is(td, .badge) { white-space: normal }
  table:has(.order-buttons) td .lot-lines > li { overflow-wrap: normal }
}

/* Signing in */
.welcome {
  display: grid;
  grid-template-columns: repeat(auto-fit, minmax(min(100%, 20rem), 1fr));
  gap: 2rem 4rem;
  align-items: center;
  align-content: center;
  max-width: 60rem;
  min-height: 85dvh;
  margin-inline: auto;
  padding: 1.5rem;
}
.welcome h1 { font-size: clamp(1.75rem, 5vw, 2.5rem) }
.welcome .lead { font-size: 1.25rem }
.welcome p.row { flex-wrap: nowrap }
.welcome p > svg { flex: none }
.sign-in { width: 100%; max-width: 24rem; margin-inline: auto }
.signed-out { visibility: hidden }
.sign-in-again { width: 26rem; border: 0; background: none; box-shadow: none }
.sign-in-again[open] { display: grid; gap: 1rem }
.sign-in-again > .row { order: -1 }
.sign-in-again::backdrop { background: var(--background) }
fieldset[name=code] { display: contents }

/* Forms */
.pairs { display: grid; grid-template-columns: 1fr 1fr; gap: 1rem; align-items: start }
.hint { display: block; margin-top: .25rem; color: var(--muted-foreground) }
.newcomer small, .earlier small { white-space: normal; overflow-wrap: anywhere }
.narrow-form { max-width: 30rem }

/* A page that has only a message */
.notice-page {
  display: grid;
  gap: 1rem;
  justify-items: center;
  max-width: 30rem;
  margin: 15vh auto 0;
  padding: 1rem;
  text-align: center;
}
.notice-page > svg { width: 3rem; height: 3rem; color: var(--persimmon) }

/* Kinds of food */
.cards {
  display: grid;
  grid-template-columns: repeat(auto-fill, minmax(min(100%, 19rem), 1fr));
  gap: 1rem;
  padding: 0;
  list-style: none;
}
.food-heading { display: flex; gap: .875rem; align-items: center }
.food-heading > div { flex: 1; min-width: 0; overflow-wrap: anywhere }
.food-heading :is(h1, h2, p, .hint) { margin: 0 }
.food-icon {
  display: grid;
  flex: none;
  place-items: center;
  width: 3rem;
  height: 3rem;
  border-radius: 50%;
  color: var(--tint);
  background: color-mix(in srgb, var(--tint) 14%, transparent);
}
.food-icon > svg { width: 1.5rem; height: 1.5rem }
.food-rice { --tint: light-dark(#9a6b08, #e3b94f) }
.food-water { --tint: light-dark(#1670a8, #6dbbec) }
.food-canned { --tint: light-dark(#b5432e, #f0917f) }
.food-other { --tint: light-dark(#5d6b2f, #b4c578) }
.lot-lines { display: grid; gap: .5rem; padding: 0; list-style: none }
.lot-lines > li {
  display: flex;
  gap: 1rem;
  justify-content: space-between;
  overflow-wrap: anywhere;
}
.lot-lines b { white-space: nowrap }
.lot-lines small { display: block; color: var(--muted-foreground) }

/* The sale */
.price { color: var(--muted-foreground) }
.price strong { font-size: 1.375rem; color: var(--foreground) }
.availability { margin-top: auto }
.availability .hint { min-height: 3em; margin-top: .5rem; font-size: .875rem }
.availability dl { margin: 0; display: grid; grid-template-columns: 1fr 1fr; gap: .5rem }
.availability dl > div {
  padding: .5rem .75rem;
  border-radius: var(--radius);
  background: var(--muted);
}
.availability .is-ready { background: color-mix(in srgb, var(--leaf) 14%, transparent) }
.availability dt { font-size: .875rem; color: var(--muted-foreground) }
.availability dd { margin: 0; font-size: 1.125rem; font-weight: 600 }
.offer form { gap: .5rem }
.offer output { min-height: 1.5em; font-size: .875rem }
.order-controls { display: grid; grid-template-columns: 7rem 1fr; gap: .5rem; align-items: end }
.order-controls > div { display: contents }
.order-controls .field-error { grid-area: 2 / 1 / auto / -1 }

/* Orders */
.order.is-ready { border-color: var(--leaf); box-shadow: inset 0 3px var(--leaf) }
.dated-early { display: block; white-space: normal }
.order > footer {
  margin-top: auto;
  padding-top: .75rem;
  border-top: 1px solid var(--border);
  --gap: .25rem;
}

.total { display: flex; gap: 1rem; justify-content: space-between; align-items: baseline }
.total output { font-size: 1.625rem; font-weight: 600 }

/* A badge that doesn't fit beside its order goes under it, and each note has a line to itself. */
.earlier > li { flex-wrap: wrap; row-gap: .25rem }
.earlier > li > div { flex: 1 1 auto; white-space: normal; overflow-wrap: anywhere }
.earlier > li > .hint { flex: 0 0 100%; margin: 0 }

/* The storeroom */
.shopping { border-color: var(--persimmon); box-shadow: inset 0 3px var(--persimmon) }
.shopping ul { margin: 0; padding: 0; list-style: none }
.shopping li {
  display: flex;
  flex-wrap: wrap;
  gap: .5rem 1.25rem;
  align-items: center;
  justify-content: end;
  padding-block: .625rem;
  border-top: 1px solid var(--border);
}
.shopping .food-heading { flex: 1 1 16rem }
.shopping strong { font-size: 1.375rem; white-space: nowrap }
.kind { position: relative }
.kind:hover { border-color: var(--primary) }
.kind h2 a { color: inherit; text-decoration: none }
.kind h2 a::after { content: ""; position: absolute; inset: 0 }
.kind-gauge .gauge dl { display: flex; flex-wrap: wrap; gap: .25rem 2rem }
.gauge { display: grid; gap: .75rem; print-color-adjust: exact }
.gauge-bar {
  display: flex;
  gap: 2px;
  height: .875rem;
  overflow: hidden;
  border-radius: .25rem;
  background: var(--muted);
}
.gauge-bar > span { flex-basis: 0; min-width: 3px }
.gauge dl { display: grid; gap: .25rem; font-size: .9375rem }
.gauge dl > div { display: flex; gap: 1rem; justify-content: space-between }
.gauge dt > span {
  display: inline-block;
  width: .7em;
  height: .7em;
  margin-inline-end: .5em;
  border-radius: 2px;
}
.gauge dd { margin: 0; font-weight: 600 }
.gauge-reserve { background: light-dark(#2b4a80, #7f9fdb) }
.gauge-missing {
  background: repeating-linear-gradient(135deg, var(--destructive) 0 3px, transparent 3px 5px);
}
.gauge-set-aside { background: var(--leaf) }
.gauge-surplus { background: var(--persimmon) }
.stock-notes { display: grid; gap: .375rem; padding: 0; list-style: none; font-size: .875rem }
.stock-notes:empty { display: none }
.stock-notes > li { display: flex; gap: .5rem }
.stock-notes svg { flex: none; margin-top: .2em }

/* The pickup notice */
.pickup {
  display: flex;
  gap: .75rem;
  align-items: center;
  padding: .625rem 1rem;
  border-radius: var(--radius);
  background: light-dark(#e8eef9, #1d2738);
}
.pickup > svg { flex: none; color: var(--primary-text) }
.pickup > p {
  flex: 1;
  max-width: none;
  margin: 0;
  min-width: 0;
  white-space: pre-line;
  overflow-wrap: anywhere;
}
.pickup b { margin-inline-end: .25em }
