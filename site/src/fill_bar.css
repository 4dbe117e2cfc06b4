.fill { display: flex; width: 100%; min-width: 7rem; height: .875rem; overflow: hidden; border-radius: .25rem }
.fill, .open { background: var(--border) }
.completed { background: var(--primary) }
.held { background: repeating-linear-gradient(135deg, #f5b23d 0 4px, #d98c0b 4px 7px) }
.legend small { display: flex; align-items: center; gap: .375rem; color: var(--muted-foreground) }
.legend i { width: .875rem; height: .875rem; border-radius: .25rem }
.legend { gap: 1rem }
