.retired { vertical-align: middle; letter-spacing: normal }

.standing { display: flex; flex-wrap: wrap; align-items: center; gap: .125rem .5rem }
.standing small { flex-basis: 100% }

:is(.owed, .quiet) { display: grid; gap: .375rem; padding: 1rem; border: 1px solid var(--border); border-radius: var(--radius); background: var(--muted) }
:is(.owed, .quiet) :is(h3, p) { margin: 0 }
:is(.owed, .quiet) ul { display: grid; gap: .25rem; margin: 0; padding: 0; list-style: none }
:is(.owed, .quiet) li { display: flex; flex-wrap: wrap; align-items: center; gap: .25rem .5rem; margin: 0; padding: .375rem .375rem .375rem .75rem; border-radius: var(--radius); background: var(--card) }
:is(.owed, .quiet) li > :first-child { flex: 1 1 16rem }
:is(.owed, .quiet) .gap-buttons { margin-inline-start: auto }
.owed { border-color: var(--owed-edge); background: var(--owed-fill) }
.owed h3 { color: var(--owed-text) }
.owed ul + p { margin-top: .5rem }
.requests q { display: block }
.requests small { white-space: normal }

.gap-buttons { display: flex; gap: .25rem }
button.revoke { font-size: .8125rem; color: var(--muted-foreground) }
