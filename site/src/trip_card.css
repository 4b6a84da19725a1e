.trip { display: grid; gap: 1rem }
header, h4, p { margin: 0 }
ol { display: grid; grid-template-columns: repeat(4, minmax(0, 1fr)); margin: 0; padding: 0; list-style: none }
li { position: relative; display: grid; align-content: start; gap: .5rem; margin: 0; padding-inline-end: 1rem }
li > div { display: grid; justify-items: start; gap: .125rem; overflow-wrap: anywhere }
h4 { font-size: .8125rem; font-weight: 500; color: var(--muted-foreground) }
small { color: var(--muted-foreground) }
li :global(.due) { margin-block: .25rem }
button.link { font-size: .8125rem; color: var(--muted-foreground) }
.verdict { font-size: 1.0625rem; font-weight: 600; font-variant-numeric: tabular-nums }

.buoy { display: grid; place-items: center; width: 2rem; height: 2rem; border: 2px solid var(--border); border-radius: 50%; color: var(--muted-foreground) }
.reported .buoy { border-color: var(--primary); background: var(--primary); color: var(--primary-foreground) }
.missing .buoy { border: 2px dashed var(--owed-text); background: var(--owed-fill) }
.missing :is(.buoy, .verdict) { color: var(--owed-text) }
.excused .buoy { background: var(--muted) }
.awaited .buoy { border-color: var(--primary-text); color: var(--primary-text) }

/* The line to the next stop is solid only if both of its ends were reported. */
li:not(:last-child)::before { content: ""; position: absolute; inset: calc(1rem - 1px) .375rem auto 2.375rem; border: 0 dashed var(--border); border-top-width: 2px }
li.reported:has(+ .reported)::before { border-style: solid; border-color: var(--primary) }

@media (max-width: 44rem) {
  ol { grid-template-columns: 1fr }
  li { grid-template-columns: auto 1fr; gap: .75rem; padding: 0 0 1rem }
  li:last-child { padding: 0 }
  li:not(:last-child)::before { inset: 2.25rem auto .25rem calc(1rem - 1px); border-width: 0 0 0 2px }
}
