/* On the board these lie over the link that covers their row. */
.thread-links { position: relative; display: flex; flex-wrap: wrap; gap: 0.4rem; width: fit-content; padding: 0; list-style: none }
.thread-links li { margin: 0 }
.thread-links a {
  display: flex;
  align-items: center;
  gap: 0.5rem;
  padding: 0.3rem 0.6rem;
  border: 1px solid var(--border);
  border-radius: var(--radius);
  background: var(--card);
  color: inherit;
  font-size: 0.875rem;
  text-decoration: none;
}
.thread-links a:hover { border-color: var(--primary) }
