@import "stet/look";

/* Ink on warm paper, with a proofreader's red for what's missing. */
@palette { color: #c2371b; gray: warm; buttons: ink }

:root {
  --font-specimen: "Iowan Old Style", Charter, Cambria, "Noto Serif", "DejaVu Serif", serif;
  --font-heading: var(--font-specimen);
  --radius: 6px;
}

/* The frame */
.brand { font-family: var(--font-heading) }
.logo {
  display: grid; place-items: center; width: 1.9rem; height: 1.9rem; padding-bottom: 0.3rem;
  border: 1.5px dashed; border-radius: 4px; color: var(--primary-text);
  font: 1.2rem/1 var(--font-specimen);
}
.me { display: flex; align-items: center; gap: 0.5rem; color: inherit; text-decoration: none }
.narrow-form { max-width: 32rem }

/* Signing in */
.sign-in { width: 100%; max-width: 24rem; margin-inline: auto }
.signed-out { visibility: hidden }
.sign-in-again { width: 26rem; border: 0; background: none; box-shadow: none }
.sign-in-again[open] { display: grid; gap: 1rem }
.sign-in-again > .row { order: -1 }
.sign-in-again::backdrop { background: var(--background) }
fieldset[name=code] { display: contents }
