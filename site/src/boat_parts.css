.standing { display: flex; flex-wrap: wrap; align-items: center; gap: .125rem .5rem }
.standing small { flex-basis: 100% }

.owed { display: grid; gap: .375rem; padding: 1rem; border: 1px solid var(--owed-edge); border-radius: var(--radius); background: var(--owed-fill) }
.owed h3, .owed p { margin: 0 }
.owed h3 { color: var(--owed-text) }
.owed ul { display: grid; gap: .25rem; margin: 0; padding: 0; list-style: none }
.owed ul + p { margin-top: .5rem }
.owed li { display: flex; align-items: center; gap: .5rem; margin: 0; padding: .375rem .375rem .375rem .75rem; border-radius: var(--radius); background: var(--card) }
.owed li > span { flex: 1 }

.gap-buttons { display: flex; gap: .25rem }
button.revoke { font-size: .8125rem; color: var(--muted-foreground) }
