@import "stet/look";

@palette { color: #b4451f; gray: warm }

:root { --font-heading: "Iowan Old Style", "Palatino Linotype", Palatino, Georgia, serif; --font-size: 15px }

h1 { font-size: 2rem }
h2 { font-size: 1.35rem }
h1, h2, h3 { overflow-wrap: anywhere }

/* Text that someone typed keeps its line breaks. */
.written { white-space: pre-wrap; overflow-wrap: anywhere }
.statement { max-width: 46rem; font-family: var(--font-heading); font-size: 1.2rem; line-height: 1.55 }
.sheet-of-paper {
  padding: clamp(1.25rem, 4vw, 2rem);
  border-top: 4px solid var(--primary);
  background: color-mix(in oklab, var(--warning-soft) 40%, var(--card));
}
.side-by-side {
  display: grid; grid-template-columns: repeat(auto-fit, minmax(min(24rem, 100%), 1fr));
  gap: 2rem 2.5rem; align-items: start;
}
.empty { max-width: none; border: 1px dashed var(--input); border-radius: var(--radius) }
.short-form { max-width: 30rem }
.long-form { max-width: 44rem }

.sign-in { width: 100%; max-width: 24rem; margin-inline: auto }
.signed-out { visibility: hidden }
.sign-in-again { width: 26rem; border: 0; background: none; box-shadow: none }
.sign-in-again[open] { display: grid; gap: 1rem }
.sign-in-again > .row { order: -1 }
.sign-in-again::backdrop { background: var(--background) }
fieldset[name=code] { display: contents }
