.board-search input { flex: 1 1 14rem; min-width: 0 }
.topics { display: flex; gap: 0.4rem; overflow-x: auto; padding: 2px }
.topics button { flex: none; border-radius: 1rem }
.topics [aria-pressed=true] { background: var(--primary); color: var(--primary-foreground) }

.subjects { padding: 0; list-style: none; border: 1px solid var(--border); border-radius: var(--radius); background: var(--card) }
.subjects > li { position: relative; display: flex; align-items: center; gap: 0.9rem; margin: 0; padding: 0.85rem 1rem }
.subjects > li + li { border-top: 1px solid var(--border) }
.subjects > li:hover { background: var(--muted) }
.about { display: grid; flex: 1; gap: 0.1rem; min-width: 0 }
.title { color: inherit; font-size: 1.05rem; font-weight: 600; text-decoration: none; overflow-wrap: anywhere }
.title::after { content: ""; position: absolute; inset: 0 }
.about > :global(.thread-links) { margin-top: 0.4rem }

/* On a phone the badge goes under the title, which needs the whole width. */
@media (width < 36rem) {
  .subjects > li { display: grid; grid-template-columns: auto 1fr; align-items: start; gap: 0.4rem 0.8rem }
  .subjects > li > :global(.badge) { grid-column: 2; justify-self: start }
}
