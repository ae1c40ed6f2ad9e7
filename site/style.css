@import "stet/look";

/* Ink on warm paper, with a proofreader's red for what's missing. */
@palette { color: #c2371b; gray: warm; buttons: ink }

:root {
  --font-specimen: "Iowan Old Style", Charter, Cambria, "Noto Serif", "DejaVu Serif", serif;
  --font-heading: var(--font-specimen);
  --radius: 6px;
}

/* The frame */
.brand { font-family: var(--font-heading) }
.logo {
  display: grid; place-items: center; width: 1.9rem; height: 1.9rem; padding-bottom: 0.3rem;
  border: 1.5px dashed; border-radius: 4px; color: var(--primary-text);
  font: 1.2rem/1 var(--font-specimen);
}
.me { display: flex; align-items: center; gap: 0.5rem; color: inherit; text-decoration: none }
.narrow-form { max-width: 32rem }

/* Layouts */
.with-aside { display: grid; grid-template-columns: minmax(0, 1fr) 21rem; gap: 2rem; align-items: start }
.halves { display: grid; grid-template-columns: repeat(2, minmax(0, 1fr)); gap: 2rem; align-items: start }
.roomy { --gap: 1.75rem }
.roomy > * { --gap: 0.75rem }
@media (width < 70rem) { .with-aside { grid-template-columns: minmax(0, 1fr) } }
@media (width < 50rem) { .halves { grid-template-columns: minmax(0, 1fr) } }

/* A font's six sections don't fit in one row on a phone, so they take two. */
.sections { flex-wrap: wrap; row-gap: 0 }
@media (width < 32rem) {
  .sections { column-gap: 0 }
  .sections > * { flex: 1 0 33%; justify-content: center }
}

.cards {
  display: grid; grid-template-columns: repeat(auto-fill, minmax(min(20rem, 100%), 1fr)); gap: 1rem;
  padding: 0; list-style: none;
}
.cards > .card { position: relative; display: flex; flex-direction: column; gap: 0.75rem; margin: 0 }
.cards > .card:hover { border-color: var(--input) }
.cards h2 { font: 700 1.15rem/1.3 var(--font-heading) }
.cards footer { justify-content: start; margin-top: auto; color: var(--muted-foreground); font-size: 0.875em }
.card-title { display: flex; align-items: start; justify-content: space-between; gap: 0.75rem }
.cover { color: inherit; text-decoration: none }
.cover::after { content: ""; position: absolute; inset: 0 }
.written { white-space: pre-wrap; overflow-wrap: anywhere }
h1, h2 { overflow-wrap: anywhere }

.timeline { display: grid; padding: 0; list-style: none }
.timeline > li {
  position: relative; display: grid; gap: 0.25rem; margin: 0 0 0 0.3rem; padding: 0 0 1.25rem 1.1rem;
  border-left: 1px solid var(--border);
}
.timeline :is(h3, p) { margin: 0 }
.timeline > li:last-child { padding-bottom: 0; border-color: transparent }
.timeline > li::before {
  content: ""; position: absolute; top: 0.4rem; left: -0.3rem; width: 0.55rem; height: 0.55rem;
  border-radius: 50%; background: var(--foreground);
}

/* Characters */
.tiles { display: flex; flex-wrap: wrap; align-items: center; gap: 0.3rem }
.empty > .tiles { margin-bottom: 0.75rem }
.tiles.compact { --tile: 1.9rem; gap: 0.2rem }
.tile {
  display: inline-grid; flex: none; place-items: center;
  min-width: var(--tile, 2.6rem); height: var(--tile, 2.6rem); padding: 0 0.15rem;
  border: 1px solid var(--border); border-radius: 4px; background: var(--card); color: var(--foreground);
  font: calc(var(--tile, 2.6rem) * 0.55)/1 var(--font-specimen); white-space: nowrap;
}
.tile.labeled { font: 600 calc(var(--tile, 2.6rem) * 0.26)/1 var(--font-sans) }
.tile-missing { border: 1px dashed; background: var(--destructive-soft); color: var(--primary-text) }
.tile-released { border-color: transparent; background: var(--success-soft); color: var(--success) }
.tile-unreleased { border-color: var(--warning-mark); background: var(--warning-soft) }
/* The cross goes in the corner, since a stroke through an o would make another letter of it. */
.tile-declined { position: relative; border-color: var(--input); background: var(--secondary); color: var(--muted-foreground) }
.tile-declined::after { content: "×" / ""; position: absolute; top: 0.05rem; right: 0.15rem; font: 700 0.7rem/1 var(--font-sans) }
.named-tile { display: flex; align-items: center; gap: 0.75rem }
.named-tile > div { display: grid; min-width: 0; justify-items: start }
.named-tile code { padding: 0; border: 0; background: none }
.named-tile small { color: var(--muted-foreground) }
.character-map h3 { margin-bottom: 0.5rem }

textarea.specimen { font: 1.15rem/1.6 var(--font-specimen) }

textarea.tall { min-height: 13rem; max-height: 60vh }
/* The system's font has the most scripts, and switching fonts at every word is slow too. */
textarea.unwrapped { white-space: pre; font-family: system-ui }

/* Requests */
.tiles.named { --tile: 3.4rem; display: grid; grid-template-columns: repeat(auto-fill, minmax(10.5rem, 1fr)); gap: 0.75rem }
.galley { max-width: none; font: 1.3rem/1.75 var(--font-specimen); white-space: pre-wrap; overflow-wrap: anywhere }
/* Padding would break the joins between letters in a script such as Arabic. */
.galley mark {
  padding: 0; border-bottom: 2px solid; border-radius: 2px 2px 0 0;
  background: var(--destructive-soft); color: var(--primary-text);
}
.preview .galley { max-height: 22rem; overflow: auto; padding-top: 0.75rem; border-top: 1px solid var(--border) }
.meter { display: flex; flex: 1; align-items: center; gap: 0.75rem; color: var(--muted-foreground) }
.meter progress { flex: 1; min-width: 0 }
.meter progress::-webkit-progress-value { background: var(--success-mark) }
.meter progress::-moz-progress-bar { background: var(--success-mark) }

.reason { display: grid; gap: 0.5rem; justify-items: start; padding: 1rem; border-radius: var(--radius); background: var(--secondary) }
.reason > .row { width: 100% }
.reason blockquote { margin: 0; padding: 0; border: 0; color: inherit; font-family: var(--font-specimen) }

/* The ranking */
.explanation { flex: 1 1 16rem; font-size: 0.875em }
.bundle { display: flex; align-items: start; gap: 0.75rem }
.bundle > div { display: grid; flex: 1; gap: 0.25rem }
.placed { display: flex; align-items: center; gap: 0.75rem }
.placed > .number { min-width: 1.25rem; text-align: end; font-weight: 400 }
.stats.figures { grid-template-columns: repeat(3, minmax(0, 1fr)) }
.inbox-title { display: grid }
.wanted .completes { color: var(--success); font-weight: 700 }

/* The plan */
.plan-choices { --gap: 1.5rem; align-items: start }
.plan-choices input[name=budget] { max-width: 6rem }

/* The next release */
.next-release { max-width: 44rem }
.next-release > form { padding-top: 1rem; border-top: 1px solid var(--border) }
.private { display: flex; align-items: center; gap: 0.4rem; color: var(--muted-foreground); font-size: 0.875em }
.changes, .changes dl { display: grid; gap: 0.35rem; margin: 0 }
.changes dt { font-weight: 600 }
.changes dd { margin: 0 }
.list-preview { display: grid; gap: 0.35rem }
.removable { width: auto; padding: 0 }
.removable:is(:hover, :focus-visible) .tile { border-color: var(--destructive); text-decoration: line-through }

/* People */
.person { display: grid; overflow-wrap: anywhere }
.person-buttons { --gap: 0.4rem; display: inline-flex }

/* Signing in */
.welcome {
  display: grid; grid-template-columns: repeat(auto-fit, minmax(min(20rem, 100%), 1fr)); gap: 2.5rem;
  align-content: center; align-items: center; max-width: 64rem; min-height: 100dvh; margin-inline: auto; padding: 1.5rem;
}
.welcome h1 { font-size: clamp(2rem, 5vw, 3.25rem); line-height: 1.1 }
.welcome h1 + p { font-size: 1.1rem }
.welcome .galley { font-size: clamp(1.3rem, 3vw, 1.9rem) }
.sign-in { width: 100%; max-width: 24rem; margin-inline: auto }
.signed-out { visibility: hidden }
.sign-in-again { width: 26rem; border: 0; background: none; box-shadow: none }
.sign-in-again[open] { display: grid; gap: 1rem }
.sign-in-again > .row { order: -1 }
.sign-in-again::backdrop { background: var(--background) }
fieldset[name=code] { display: contents }
