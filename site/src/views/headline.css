.terms { display: grid; grid-template-columns: repeat(11, 1fr); gap: 0.3rem }

.terms button { min-width: 0; padding-inline: 0; font-weight: 700; letter-spacing: 0.04em }

.terms button[aria-pressed="true"] {
  border-color: var(--foreground);
  background: var(--foreground);
  color: var(--card);
}

/* This marks a term that the moved handovers would fit. */
.terms .fits { box-shadow: inset 0 0 0 2px var(--safe); color: var(--safe) }

.badge { margin-left: 0.3rem; font-family: var(--font-sans); letter-spacing: 0; vertical-align: middle }

h2 { margin: 0; font-size: 2rem; line-height: 1.15 }

h2 small {
  margin-left: 0.35rem;
  color: var(--muted-foreground);
  font: 400 1rem var(--font-sans);
  letter-spacing: 0;
}

/* Two lines are always set aside, so that the strip stays still as the words change. */
.headline p { min-height: 2lh; margin: 0.25rem 0 0; color: var(--foreground); font-size: 1.1rem; line-height: 1.4 }

strong { font-weight: 600 }

@media (max-width: 640px) {
  .terms { grid-template-columns: repeat(6, 1fr) }
  h2 { display: flex; flex-wrap: wrap; align-items: center; font-size: 1.6rem }
  h2 small { flex-basis: 100%; order: 1; margin: 0 }
  .headline p { min-height: 4lh; font-size: 1rem }
}

@media print {
  .terms { display: none }
}
