header {
  display: flex;
  flex-wrap: wrap;
  align-items: center;
  gap: 0.5rem 1rem;
  padding: 0.6rem 1.25rem;
  background: var(--navy);
  color: #fff;
}

h1 { display: flex; align-items: center; gap: 0.6rem; margin: 0 auto 0 0; color: inherit; font-size: 1.35rem }

main { display: grid; grid-template-columns: minmax(0, 1fr); gap: 1rem; padding: 1rem }

.journey { display: grid; grid-template-columns: minmax(0, 1fr); gap: 0.8rem; outline: 0 }

aside { padding: 1rem; background: var(--card) }

/* In one column, the strip comes first, and the form follows its notices. */
@media screen and (max-width: 1179.9px) {
  .app { display: grid; grid-template-columns: minmax(0, 1fr); gap: 0.75rem; padding: 0 0.6rem 1rem }
  header { margin-inline: -0.6rem }
  main { display: contents }
  main > :global(:last-child) { order: 2 }
  aside { order: 1; border: 1px solid var(--border); border-radius: 12px }
}

@media screen and (min-width: 1180px) {
  .app { display: grid; grid-template-columns: 21.5rem minmax(0, 1fr); align-items: start }
  header { grid-column: 1 / -1 }

  aside {
    position: sticky;
    top: 0;
    height: 100dvh;
    overflow-y: auto;
    border-right: 1px solid var(--border);
  }
}

.facts { display: none; margin: 0 }

@media print {
  header { padding: 0; background: none; color: inherit }
  aside { display: none }
  main { padding: 0.5rem 1rem 0 }
  .facts { display: block }
}
