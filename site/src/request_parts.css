.badge.due { white-space: normal }
