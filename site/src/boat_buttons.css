.gap-buttons { display: flex; gap: .25rem }
button.revoke { font-size: .8125rem; color: var(--muted-foreground) }
