.badge.due:has(> span) { white-space: normal }
