:is(.owed, .quiet) { display: grid; gap: .375rem; padding: 1rem; border: 1px solid var(--border); border-radius: var(--radius); background: var(--muted) }
:is(.owed, .quiet) :is(h3, p) { margin: 0 }
:is(.owed, .quiet) ul { display: grid; gap: .25rem; margin: 0; padding: 0; list-style: none }
:is(.owed, .quiet) li { display: flex; flex-wrap: wrap; align-items: center; gap: .25rem .5rem; margin: 0; padding: .375rem .375rem .375rem .75rem; border-radius: var(--radius); background: var(--card) }
:is(.owed, .quiet) li > :first-child { flex: 1 1 16rem }
:is(.owed, .quiet) :global(.gap-buttons) { margin-inline-start: auto }
.owed { border-color: var(--owed-edge); background: var(--owed-fill) }
.owed h3 { color: var(--owed-text) }
.owed ul + p { margin-top: .5rem }
