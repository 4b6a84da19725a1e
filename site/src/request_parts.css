.badge.due:has(time) { white-space: normal }
