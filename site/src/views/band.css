.band { position: relative; height: 2.4rem; margin: 0; padding: 0; list-style: none }

.band li {
  position: absolute;
  inset-block: 0;
  display: flex;
  align-items: center;
  justify-content: center;
  gap: 0.4em;
  margin: 0;
  overflow: hidden;
  container-type: inline-size;
  border-radius: 6px;
  outline: 1px solid var(--card);
  background: var(--wash);
  box-shadow: inset 0 0 0 1px color-mix(in srgb, var(--tone) 40%, transparent);
  color: var(--tone);
  font-size: 0.9rem;
  font-weight: 600;
  white-space: nowrap;
  transition: left 0.25s, width 0.25s;
}

.band li :global(svg) { flex: none }

span { overflow: hidden; text-overflow: ellipsis }

.solid li { background: var(--tone); color: var(--on-tone) }

/* The hatching lets a gap stand out even where it's too narrow for a word. */
.band li[data-tone="uninsured"] {
  background: repeating-linear-gradient(135deg, var(--wash) 0 6px, var(--card) 6px 12px);
  box-shadow: inset 0 0 0 1.5px var(--tone);
}

.band li[data-tone="not_issued"] { background: none }

@media screen and (max-width: 640px) {
  .band li { font-size: 0.68rem }
}

/* A narrow piece keeps its icon, and its words are left to the tooltip and to screen readers. */
@container (max-width: 7.4em) {
  span { position: absolute; width: 1px; clip-path: inset(50%) }
}

@container (max-width: 17px) {
  .band li :global(svg) { display: none }
}

.holders { display: flex; flex-wrap: wrap; gap: 0.1rem 0.75rem; margin: 0.4rem 0 0; padding: 0; font-size: 0.8rem; list-style: none }
.holders li { margin: 0; white-space: nowrap }
.holders :global(svg) { margin-right: 0.3em; color: var(--tone) }
.holders b { color: var(--tone); font-weight: 600 }
