.unread { display: grid; gap: 0.5rem; margin-bottom: 0.75rem }
p { margin: 0 }
