@import "stet/look";

/* The build works out the page's colors from this one. `stet doc PAGE-PARTS.look` has the other settings, and the classes. */
@palette { color: #2b4c8c; gray: warm }

:root { --radius: 6px }

.short-form { max-width: 30rem }
.prose { white-space: pre-line; overflow-wrap: anywhere }

.sign-in { width: 100%; max-width: 24rem; margin-inline: auto }
.latin-square { display: grid; grid-template-columns: repeat(4, max-content); gap: 3px }
.signed-out { visibility: hidden }
.sign-in-again { width: 26rem; border: 0; background: none; box-shadow: none }
.sign-in-again[open] { display: grid; gap: 1rem }
.sign-in-again > .row { order: -1 }
.sign-in-again::backdrop { background: var(--background) }
fieldset[name=code] { display: contents }

.me { display: flex; align-items: center; gap: 0.5rem; color: inherit; text-decoration: none }
.form-dialog { width: 32rem }
.form-dialog > h2 { margin-block-end: 1rem }

/* A long outage leaves a notice for each change, and they mustn't cover the buttons that redo one.
   The list sets its own height inline. */
.toasts { max-height: 30dvh !important; overflow-y: auto }
.shell:has(.toasts [data-kind=error]) > main { padding-block-end: 30dvh }

.cards {
  display: grid;
  grid-template-columns: repeat(auto-fill, minmax(min(20rem, 100%), 1fr));
  gap: 1rem;
  padding: 0;
  list-style: none;
}
.cards > li { margin: 0 }

.card > header { margin-block-end: 0 }
.toolbar { min-height: 2rem; margin-block-start: 1.25rem }
