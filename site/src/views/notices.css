.notices { margin: 0; padding: 0; overflow: hidden; list-style: none; outline: 0 }

li { display: flex; flex-wrap: wrap; align-items: center; gap: 0.4rem 0.75rem; margin: 0; padding: 0.55rem 1.25rem }
li + li { border-top: 1px solid var(--border) }
li > :global(svg) { flex: none; width: 1.25rem; height: 1.25rem; color: var(--tone) }

p { flex: 1 1 16rem; margin: 0 }
span { color: var(--muted-foreground) }

.urgent { background: var(--wash) }
.urgent b { display: block; color: var(--tone); font-size: 1.05rem }
.urgent span { color: inherit }

.remedies { display: flex; flex-wrap: wrap; gap: 0.35rem; margin-left: 2rem }
.remedies:empty { display: none }
.urgent .remedies { flex-direction: column }
.urgent button { height: auto; background: var(--card); white-space: normal }

@media print {
  .remedies { display: none }
}
