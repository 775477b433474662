.door { display: grid; justify-items: center; gap: 1rem; padding: 3rem 1.5rem; text-align: center }
.door > :global(svg) { box-sizing: content-box; width: 2rem; height: 2rem; padding: 1rem; border-radius: 50%; background: var(--muted); color: var(--primary-text) }
.door.locked > :global(svg) { color: var(--destructive) }
.door > p { max-width: 34rem; color: var(--muted-foreground) }
