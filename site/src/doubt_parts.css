.doubt { padding: .75rem 1rem; border: 1px solid var(--owed-edge); border-radius: var(--radius); background: var(--owed-fill); overflow-wrap: anywhere }
.doubt p { margin: 0 }
.doubt .doubt-count { padding: 0; background: none; font-size: inherit; font-weight: 600; color: var(--owed-text) }
