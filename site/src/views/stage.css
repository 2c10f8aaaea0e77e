.legs { position: absolute; inset: 0; display: flex }

.legs button {
  display: flex;
  align-items: start;
  justify-content: center;
  min-width: 0;
  height: 100%;
  padding: 0.35rem 0 0;
  border-radius: 0;
  background: none;
  color: var(--muted-foreground);
  font-size: clamp(0.6rem, 1.45cqw, 0.78rem);
  text-align: center;
  white-space: nowrap;
}

.legs button + button { border-left: 1px dashed color-mix(in srgb, var(--idle) 30%, transparent) }
.legs button:hover { background: color-mix(in srgb, var(--idle) 8%, transparent) }
.legs span { padding: 0.05rem 0.4rem; border-radius: 1rem }
.legs [aria-pressed="true"] span { background: var(--foreground); color: var(--card); font-weight: 600 }

.stage { display: flex; flex-wrap: wrap; align-items: start; gap: 0.75rem 1rem; padding-top: 0.9rem; border-top: 1px solid var(--border) }

.which { display: flex; align-items: center; gap: 0.7rem; width: 11rem }
.which button { border-radius: 50% }

h3 { margin: 0; font-size: 1.15rem }
hgroup p { margin: 0; font-size: 0.86rem }

dl { display: grid; flex: 1 1 38rem; grid-template-columns: 1fr 1fr 1.3fr 2.3fr; gap: 0.6rem 0.8rem; margin: 0 }
dl div { padding-left: 0.6rem; border-left: 3px solid var(--tone) }
dt { color: var(--muted-foreground); font-size: 0.8rem; font-weight: 400 }
dd { min-height: 2lh; margin: 0; font-size: 0.92rem; font-weight: 600; line-height: 1.3 }

@container strip (max-width: 620px) {
  .legs [aria-pressed="false"] span { opacity: 0; width: 0; padding: 0; overflow: hidden }
  .legs button { padding-top: 0; margin-top: -0.6rem; height: auto }
}

@media screen and (max-width: 640px) {
  dl { grid-template-columns: 1fr 1fr }
}

@media print {
  .stage { display: none }
}
