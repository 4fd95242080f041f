.stack { --gap: 0.5rem }
.link { font-weight: 600 }
small { display: block; color: var(--muted-foreground); font-size: 0.75rem; line-height: 1.2 }
select { min-height: 1.9rem; height: auto; padding-block: 0; font-size: 0.85rem }
