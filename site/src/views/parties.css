.parties { display: grid; grid-template-columns: repeat(auto-fit, minmax(min(24rem, 100%), 1fr)); gap: 1.5rem 2rem }

article { min-width: 0 }

header {
  display: flex;
  flex-wrap: wrap;
  align-items: center;
  justify-content: space-between;
  margin-bottom: 0.5rem;
  padding: 0.6rem 0.85rem;
  border-radius: 8px;
  background: var(--wash);
  color: var(--tone);
}

h3 { display: flex; align-items: center; gap: 0.5rem; margin: 0; color: inherit; font-size: 1.2rem }
h4 { margin: 1.25rem 0 0.35rem; font: 700 1.1rem var(--font-heading) }

.total { margin: 0; font-size: 1.3rem; font-weight: 700; font-variant-numeric: tabular-nums }

article :global(td) { height: auto; padding-block: 0.35rem }

.charge { white-space: normal }
small { color: var(--muted-foreground) }

.documents { margin: 0; padding: 0; list-style: none }
.documents li { display: flex; gap: 0.6rem; margin: 0; padding: 0.4rem 0.25rem; border-top: 1px solid var(--border); break-inside: avoid }
.documents :global(svg) { flex: none; margin-top: 0.2rem; color: var(--tone) }
.documents span { display: grid; flex: 1 }
.documents b { font-weight: 500 }

time { font-variant-numeric: tabular-nums; white-space: nowrap }

p.muted { margin: 1rem 0 0; font-size: 0.86rem }
