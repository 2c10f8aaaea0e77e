.timeline { --names: 16.5rem; --dates: 4.25rem }

.key { display: flex; flex-wrap: wrap; align-items: center; gap: 0.25rem 1.1rem; margin: 0 0 0.75rem; font-size: 0.86rem }
.key span::before { content: ""; display: inline-block; width: 0.9rem; height: 0.6rem; margin-right: 0.4rem; border-radius: 3px; background: var(--tone) }
.key small { margin-left: auto; color: var(--muted-foreground); font-size: inherit }

.chart { position: relative; padding-top: 2.9rem }

.backdrop { position: absolute; inset: 0 0.5rem 0 calc(var(--names) + var(--dates)) }
.backdrop small { position: absolute; inset-block: 0; right: -1.25rem; overflow: hidden; padding-left: 0.3rem; border-left: 1px solid var(--border); color: var(--muted-foreground); font-size: 0.78rem; text-overflow: ellipsis; white-space: nowrap }

.margin {
  position: absolute;
  inset-block: 1.3rem 0;
  display: flex;
  justify-content: center;
  margin: 0;
  border-inline: 1px solid var(--tone);
  background: color-mix(in srgb, var(--tone) 10%, transparent);
  color: var(--tone);
  font-size: 0.86rem;
  line-height: 1.5rem;
  white-space: nowrap;
}

.margin.near-end { justify-content: flex-end }

ol { position: relative; margin: 0; padding: 0; list-style: none }
li { margin: 0 }

button {
  display: grid;
  grid-template-columns: var(--names) var(--dates) 1fr;
  align-items: center;
  gap: 0;
  width: 100%;
  min-height: 1.7rem;
  padding: 0 0.5rem 0 0;
  border-radius: 5px;
  font-size: 0.92rem;
  text-align: left;
}

button:hover { background: color-mix(in srgb, var(--idle) 9%, transparent) }
button[aria-pressed="true"] { background: color-mix(in srgb, var(--idle) 18%, transparent); font-weight: 700 }
.needed button { background: color-mix(in srgb, gold 26%, transparent) }

.name { padding-inline: 0.5rem 0.3rem }
time { color: var(--muted-foreground); font-variant-numeric: tabular-nums }

.track { position: relative; height: 0.75rem }
i { position: absolute; inset-block: 0; border-radius: 3px; background: color-mix(in srgb, var(--tone) 55%, var(--card)); transition: left 0.25s, width 0.25s }

/* The dot marks the day that a step is done, and is all that shows of one that takes no time. */
i::after { content: ""; position: absolute; right: -0.375rem; width: 0.75rem; height: 0.75rem; border-radius: 50%; background: var(--tone) }

@media (max-width: 640px) {
  .timeline { --names: 8.5rem; --dates: 3.2rem }
  button { font-size: 0.8rem; line-height: 1.15 }
  .backdrop small:nth-child(even) { display: none }
}
