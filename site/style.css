@import "stet/look";

/* The build works out the page's colors from this one. `stet doc PAGE-PARTS.look` has the other settings, and the classes. */
@palette { color: #14538a }

:root {
  --owed-text: light-dark(#9a4a06, #f7bb6a);
  --owed-edge: light-dark(#efc389, #7a5320);
  --owed-fill: light-dark(#fff6e8, #2b2012);
}

/* Each of these classes is the name of a Standing, which has the same color wherever it's drawn. */
.at_sea { --standing: light-dark(#1d68ad, #5aa5ea) }
.heading_home { --standing: light-dark(#1aa79b, #45cfc0) }
.unloading { --standing: light-dark(#8a5cd0, #b394ee) }
.in_port { --standing: light-dark(#b4bfca, #566270) }
.unreported { --standing: var(--border) }

.state { display: inline-flex; align-items: center; gap: .4rem; font-weight: 600 }
.state::before { content: ""; width: .625rem; height: .625rem; border-radius: 50%; background: var(--standing) }
.two-lines { display: grid; gap: .125rem; padding-block: .25rem }
.two-lines a { font-weight: 600 }
.listed { align-items: start; justify-items: start; font-size: .8125rem }
.no-match { margin-block-start: .75rem }
.who-asked { justify-items: start }
.owed-cell { justify-items: end }
time { white-space: nowrap }
.mark { display: inline-block; font-size: .8em; font-weight: 500; text-decoration: inherit; color: var(--muted-foreground) }

/* What people have typed may be one long word, and it breaks before it pushes anything out of sight. */
.typed, [popover] label { overflow-wrap: anywhere }
.fitted td { white-space: normal }
.fitted .typed { min-width: 6rem }
.port { max-width: 7rem; overflow-wrap: break-word }

/* Up to 48rem a table's rows are drawn as cards. Just above that its columns have the least room, so they're
   put closer together, which leaves some to spare with the longest names. src/widths.tests measures both edges. */
@media (48rem < width < 56rem) { .fitted tr > * + * { padding-inline-start: 0 } }

.shell > header { --background: #0b2540; --muted-foreground: #b5c9de; background: var(--background) }
.shell > header > .row { flex: 1 1 0; flex-wrap: nowrap; justify-content: end; min-width: 0 }
.shell > header .account { flex: 0 1 auto; min-width: 0 }
.shell > header .account .wide-only { overflow: hidden; text-overflow: ellipsis }
.shell > header :is(nav a, .ghost):is(:hover, [aria-current]) { background: #1b4470 }

.stats { margin-block-end: 1.75rem }
@media (max-width: 44rem) { .stats { grid-template-columns: repeat(3, auto); gap: .75rem } }

.sign-in { width: 100%; max-width: 24rem; margin-inline: auto }
.signed-out { visibility: hidden }
.sign-in-again { width: 26rem; border: 0; background: none; box-shadow: none }
.sign-in-again[open] { display: grid; gap: 1rem }
.sign-in-again > .row { order: -1 }
.sign-in-again::backdrop { background: var(--background) }
fieldset[name=code] { display: contents }
.password-form { max-width: 26rem }

.doorway { display: grid; grid-template-columns: repeat(auto-fit, minmax(min(20rem, 100%), 1fr)); min-height: 100dvh }
.doorway > * { display: grid; align-content: center; gap: 1rem; padding: clamp(1.5rem, 6vw, 5rem) }
.doorway > aside { background: linear-gradient(165deg, #0b2540, #14538a); color: #fff }
.doorway > aside > * { margin: 0 }
.doorway > aside > svg { width: 3rem; height: 3rem }
.doorway > aside h2 { font-size: clamp(1.6rem, 3.5vw, 2.6rem); line-height: 1.1; color: inherit }
.doorway > aside p { max-width: 30rem; font-size: 1.1rem; color: #d3e4f5 }

.field-pair { display: grid; grid-template-columns: 1fr 1fr; gap: 1rem }
.tight { --gap: .375rem }
.step-choices { display: grid; grid-template-columns: 1fr 1fr; gap: .5rem }
.step-choices label { margin: 0; padding: .625rem .75rem; border: 1px solid var(--border); border-radius: var(--radius); cursor: pointer }
.step-choices label:has(:checked) { border-color: var(--primary); background: var(--accent) }
.when { display: flex; flex-wrap: wrap; align-items: end; gap: .5rem }
.when > div { flex: 9 1 8rem }
.when > button { flex: 1 0 auto }

/* A skipper presses this on deck, so it's large. */
.next-report { min-height: 3rem; padding-inline: 1.5rem; font-size: 1rem }
@media (max-width: 44rem) { .next-report { width: 100% } }
