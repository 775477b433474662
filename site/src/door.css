.door { display: grid; justify-items: center; gap: 0.9rem; padding: 2.25rem 1.5rem; text-align: center }
.door > :global(svg) { width: 2.75rem; height: 2.75rem; color: var(--primary-text) }
.door.locked > :global(svg) { color: var(--destructive) }
.door > h2 { margin: 0; font-family: var(--font-heading); font-size: 1.4rem }
.door > p { max-width: 34rem; color: var(--muted-foreground) }
