.unread { margin-bottom: 0.75rem; border-color: var(--flag); background: color-mix(in srgb, var(--flag) 11%, var(--paper)) }
