/* A badge doesn't usually wrap, but one with a due time would take the room of a table's other columns.
   "Not asked" has no span, and stays on one line. `:has(time)` would match neither, since another file draws the time. */
.badge.due:has(> span) { white-space: normal }

.requests q { display: block }
.requests small { white-space: normal }
