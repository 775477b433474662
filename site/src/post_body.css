.words, blockquote { line-height: 1.6; white-space: pre-wrap }
.quotation {
  display: grid;
  gap: 0.2rem;
  margin-bottom: 0.6rem;
  padding: 0.5rem 0.8rem;
  border-inline-start: 3px solid var(--primary);
  border-radius: 0 var(--radius) var(--radius) 0;
  background: color-mix(in oklab, var(--foreground) 5%, transparent);
  color: inherit;
  text-decoration: none;
}
.quotation:hover { background: color-mix(in oklab, var(--foreground) 9%, transparent) }
blockquote { margin: 0; padding: 0; border: 0; color: inherit }
.source, .origin { margin: 0; color: var(--muted-foreground); font-size: 0.875em }
.source strong, cite { color: var(--foreground) }
