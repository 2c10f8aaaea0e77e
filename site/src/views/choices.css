.choices { display: grid; grid-template-columns: repeat(auto-fit, minmax(17rem, 1fr)); gap: 1.15rem 2rem; align-items: start }

fieldset { display: grid; grid-template-columns: 1fr 1fr; gap: 0.5rem; min-width: 0; margin: 0; padding: 0; border: 0 }

legend { margin-bottom: 0.35rem; padding: 0; font: 700 1.1rem var(--font-heading) }

label { min-width: 0; gap: 0.15rem; color: var(--muted-foreground); font-size: 0.86rem; font-weight: 400 }

select, input:not([type="checkbox"]) { width: 100%; min-width: 0; color: var(--foreground); font-size: 0.93rem }

.whole { grid-column: 1 / -1 }

.segmented { display: flex; width: 100% }
.segmented button { flex: 1 }
.releases { display: grid; grid-template-columns: 1fr 1fr }

.tick { display: flex; align-items: center; gap: 0.5rem; color: var(--foreground); font-size: 0.93rem }
.tick.greyed { color: var(--muted-foreground); filter: grayscale(1); opacity: 0.7; cursor: not-allowed }
