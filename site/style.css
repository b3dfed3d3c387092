@import "stet/look";

@palette { color: #17605c; gray: warm }

:root {
  /* Each of these has all of Vietnamese's stacked accents, which Georgia, for one, lacks. */
  --font-heading: ui-serif, "Noto Serif", Cambria, "DejaVu Serif", "Times New Roman", serif;
  --font-sans: -apple-system, BlinkMacSystemFont, "Segoe UI", Roboto, "Noto Sans", "DejaVu Sans",
    sans-serif;
  --font-size: 14px;
  --caller: light-dark(#17605c, #7fd0c8);
  --opponent: light-dark(#9a4a1c, #f0a877);
}

h1 { font-size: 1.8rem; letter-spacing: 0 }
h1 .badge { font-family: var(--font-sans); letter-spacing: 0 }
h2 { font-size: 1.15rem }
.eyebrow {
  font: 600 .75rem var(--font-sans);
  letter-spacing: .07em;
  text-transform: uppercase;
  color: var(--side, var(--muted-foreground));
}
form.short { max-width: 28rem }
form.call { max-width: none }
:is(.inquiry, .note, .history, .match) p { margin-bottom: 0 }
.written { white-space: pre-wrap; overflow-wrap: anywhere }

/* The frame */
.shell nav .badge { background: var(--opponent); color: var(--background); font-weight: 600 }
.account { flex-wrap: nowrap; justify-content: space-between }
.account > a {
  display: flex;
  gap: .6rem;
  align-items: center;
  min-width: 0;
  color: inherit;
  text-decoration: none;
}
.account small { display: block; color: var(--muted-foreground) }

/* Signing in */
.doorway {
  display: grid;
  grid-template-columns: repeat(auto-fit, minmax(min(24rem, 100%), 1fr));
  min-height: 100dvh;
}
.doorway > div {
  justify-content: center;
  align-content: center;
  padding: 2rem max(1.5rem, 50% - 12rem);
}
.doorway > :first-child { background: #123f3d; color: #e4f1ee; font-size: 1.1rem }
.doorway > :first-child svg { width: 3rem; height: 3rem; color: #f0b87e }
.doorway .name { font: 700 2.2rem/1.1 var(--font-heading) }
.sign-in { width: 100% }
/* A browser shows a modal dialog even if what it's in is hidden. Stet's notices may quote what was
   typed, and they and the toasts move into whichever dialog is on top. */
.covered, .covered dialog { visibility: hidden }
:is(.covered, .screen-cover) :is(#notices, [popover]),
.covered ~ #notices { display: none !important }
.screen-cover { width: 26rem; border: 0; background: none; box-shadow: none }
.screen-cover[open] { display: grid; gap: 1rem }
.screen-cover > .row { order: -1 }
.screen-cover::backdrop { background: var(--background) }

/* The two sides of a dispute keep their colors on every screen. */
.caller { --side: var(--caller) }
.opponent { --side: var(--opponent) }
.sides {
  display: grid;
  grid-template-columns: repeat(auto-fit, minmax(min(17rem, 100%), 1fr));
  gap: 1rem;
}
.sides > .party { align-self: start }
.party {
  position: relative;
  padding: 1rem 1.25rem 1.25rem;
  border-top: 3px solid var(--side);
  border-radius: 0 0 var(--radius) var(--radius);
  background: color-mix(in srgb, var(--side) 7%, var(--background));
  overflow-wrap: anywhere;
}
.party .remove { position: absolute; top: .6rem; inset-inline-end: .75rem }
.year-and-district { display: grid; grid-template-columns: 7rem 1fr; gap: .75rem }
.party-name { margin-block: .3rem .1rem; font: 700 1.35rem/1.3 var(--font-heading) }
.absence { font-style: italic; font-weight: 400; color: var(--muted-foreground) }
.namesakes { font-size: .9rem }
.namesakes strong { color: var(--side) }
.namesakes ul { margin: .2rem 0 0; padding: 0; list-style: none }

/* A case */
.inquiry { display: grid; gap: .5rem; margin-top: .75rem }
.inquiry .written { max-width: 46rem; font-size: 1.1rem }
.phone { --gap: .4rem; font-weight: 600 }
.note, #new-note { max-width: 46rem }
.note {
  padding: .8rem 1rem;
  border-radius: var(--radius);
  background: light-dark(#faf3dc, #2d2919);
}
#new-note textarea { min-height: 7rem }
.colleagues {
  max-height: 45dvh;
  padding: .5rem .75rem;
  border: 1px solid var(--border);
  border-radius: var(--radius);
  overflow-y: auto;
  overflow-wrap: anywhere;
}
.history { padding: 0; list-style: none }
.history p { overflow-wrap: anywhere }
.history .former { color: var(--side) }
.history li {
  position: relative;
  margin: 0;
  margin-inline-start: .3rem;
  padding-block: 0 .8rem;
  padding-inline-start: 1.2rem;
  border-inline-start: 1px solid var(--border);
}
.history li::before {
  content: "";
  position: absolute;
  inset-inline-start: -.3rem;
  top: .45rem;
  width: .55rem;
  height: .55rem;
  border-radius: 50%;
  background: var(--primary);
}

/* Matches */
.match-group { display: grid; gap: .5rem; padding: 0; list-style: none }
.match {
  display: grid;
  grid-template-columns: repeat(2, minmax(0, 1fr));
  gap: 0 2px;
  margin: 0;
  border: 1px solid var(--border);
  border-radius: var(--radius);
  background: var(--card);
  overflow: clip;
}
.match > .party { border-radius: 0 }
.match .eyebrow a { color: inherit }
.comparison { grid-column: 1 / -1; display: grid; justify-items: center; gap: .75rem; padding: 1rem 1.25rem }
.comparison .row { justify-content: center }
.context { margin-top: .4rem; font-size: .9rem }
.verdict { font-size: .9rem }
.clues { --gap: .35rem }

@media (width < 48rem) {
  .match { grid-template-columns: minmax(0, 1fr) }
}

/* Lists of cases */
.case-row a {
  color: var(--muted-foreground);
  font-weight: 400;
  text-decoration: none;
  overflow-wrap: anywhere;
}
.case-row a:hover span { text-decoration: underline }
.case-row a span { color: var(--side); font-weight: 600 }
.passed { max-width: min(20rem, 100%); height: auto; white-space: normal; overflow-wrap: anywhere }
.two-lines small { display: block; color: var(--muted-foreground) }

@media (width < 48rem) {
  .stats { grid-template-columns: repeat(3, 1fr); gap: .75rem }
  .stats dt { min-height: 2lh }
  .case-row { flex-wrap: wrap; row-gap: .4rem }
  .case-row > div { flex-basis: 100% }
  .list small { white-space: normal }
}
