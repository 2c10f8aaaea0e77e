.cases { margin-top: 1rem; padding-top: 0.8rem; border-top: 1px solid var(--border) }

h2 { margin: 0 0 0.2rem; font-size: 1.1rem; font-weight: 700 }

.cases div { display: grid; grid-template-columns: repeat(auto-fit, minmax(17rem, 1fr)); margin-inline: -0.5rem }

.cases button { display: grid; gap: 0; justify-content: start; padding: 0.25rem 0.5rem; border-radius: 6px; line-height: 1.3; text-align: left }
.cases button:hover { background: var(--secondary) }

b { color: var(--primary-text); font-size: 0.93rem; font-weight: 600 }
small { color: var(--muted-foreground); font-size: 0.82rem }

.way-back { display: flex; flex-wrap: wrap; align-items: center; gap: 0.35rem }
.way-back p { flex: 1 1 16rem; margin: 0; color: var(--muted-foreground) }

@media print {
  .way-back { display: none }
}
