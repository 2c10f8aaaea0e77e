.unreadable { display: grid; gap: 0.4rem; padding: 0.7rem 0.9rem; border: 1.5px solid var(--tone); border-radius: 8px; background: var(--wash) }
.unreadable p { display: flex; align-items: center; gap: 0.6rem; margin: 0; color: var(--tone); font-size: 1.05rem; font-weight: 600 }
.unreadable p :global(svg) { flex: none }
.unreadable .row { --gap: 0.35rem }
.unreadable :global(button) { background: var(--card); color: var(--foreground) }

@media print {
  .unreadable .row { display: none }
}
