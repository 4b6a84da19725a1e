.week { width: 100%; min-width: clamp(10rem, 20vw, 20rem) }
.days { position: relative; height: 1rem; overflow: hidden }
.days small { position: absolute; inset-block: 0; padding-inline-start: 2px; border-inline-start: 1px solid var(--border); font-size: .625rem; line-height: 1rem; color: var(--muted-foreground) }
.strip { position: relative; height: 1.125rem; overflow: hidden; border-radius: .25rem; background: var(--muted) }

/* These lie over the row's link, so that their tooltips show. */
.strip span { position: absolute; z-index: 1; inset-block: 0 }
.strip span, .legend i { background: var(--standing) }
:is(.strip, .legend) .unknown { background: repeating-linear-gradient(135deg, #e59a2f 0 3px, var(--owed-fill) 3px 7px) }

.legend { display: flex; flex-wrap: wrap; gap: .25rem 1.25rem; max-width: none; font-size: .8125rem; color: var(--muted-foreground) }
.legend span { display: inline-flex; align-items: center; gap: .4rem }
.legend i { width: 1.25rem; height: .75rem; border-radius: .1875rem }
