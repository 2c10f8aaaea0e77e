/* The margins leave room for the bands' titles, and for the labels of the first and last points. */
.strip { position: relative; margin: 0 1.25rem 0 5.5rem }

.picture, .lane { position: relative }
.lane + .lane { margin-top: 0.45rem }

.title { position: absolute; top: 0; right: 100%; display: grid; width: 5.5rem; margin: 0; line-height: 1.2 }
.title small { color: var(--muted-foreground); font-size: 0.78rem }

.ruler { position: relative; height: 3.1rem; margin: 0; padding: 0; list-style: none }

.ruler li {
  position: absolute;
  top: 0;
  display: grid;
  justify-items: center;
  margin: 0;
  translate: -50%;
  font-size: 0.8rem;
  line-height: 1.25;
  white-space: nowrap;
}

.ruler li::before { content: ""; width: 1px; height: 0.45rem; background: var(--idle) }
.ruler b { font-weight: 600 }
.ruler small { color: var(--muted-foreground); font-size: inherit }

.split-row { position: relative; height: 1.6rem }

.split-row p {
  position: absolute;
  inset-block: 0;
  display: flex;
  align-items: center;
  justify-content: center;
  margin: 0;
  border-inline: 2px solid var(--foreground);
  background: light-dark(#fdf0bd, #4a3f14);
  font-size: 0.82rem;
  font-weight: 600;
  white-space: nowrap;
  transition: left 0.25s, width 0.25s;
}
