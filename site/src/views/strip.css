/* The margins leave room for the bands' titles, and for the labels of the first and last points. */
.strip { position: relative; margin: 0 1.25rem 0 5.5rem; container: strip / inline-size }

.picture, .lane { position: relative }
.lane + .lane { margin-top: 0.45rem }

.title { position: absolute; top: 0; right: 100%; display: grid; width: 5.5rem; margin: 0; line-height: 1.2 }
.title small { color: var(--muted-foreground); font-size: 0.78rem }

.hint { position: absolute; top: 0; right: 100%; width: 5.5rem; margin: 0; padding-right: 0.5rem; color: var(--muted-foreground); font-size: 0.75rem; line-height: 1.3 }

.ruler { position: relative; height: 3.1rem; margin: 0; padding: 0; list-style: none }

.ruler li {
  position: absolute;
  top: 0;
  display: grid;
  justify-items: center;
  margin: 0;
  translate: -50%;
  font-size: clamp(0.62rem, 1.36cqw, 0.8rem);
  line-height: 1.25;
  text-align: center;
  white-space: nowrap;
}

.ruler li::before { content: ""; width: 1px; height: 0.45rem; background: var(--idle) }
.ruler b { font-weight: 600 }
.ruler small { color: var(--muted-foreground); font-size: inherit }

.split-row { position: relative; height: 1.6rem }

.split-row p {
  position: absolute;
  inset-block: 0;
  display: flex;
  align-items: center;
  justify-content: center;
  margin: 0;
  background: light-dark(#fbe9a0, #574a15);
  font-size: clamp(0.68rem, 1.5cqw, 0.82rem);
  font-weight: 600;
  white-space: nowrap;
  transition: left 0.25s, width 0.25s;
}

/* The words can be wider than the bracket, and near an end of the strip they spill inward. */
.split-row span { padding: 0 0.4rem; border-radius: 4px; background: inherit }
.split-row .near-start { justify-content: flex-start }
.split-row .near-end { justify-content: flex-end }

@container strip (max-width: 800px) {
  .ruler { height: 3.7rem }
  .ruler li { font-size: clamp(0.6rem, 1.7cqw, 0.76rem) }
  .ruler b { display: grid; align-items: center; width: min-content; min-height: 2lh; white-space: normal }
}

/* With no room for them side by side, the points' labels hang down from their ticks. */
@container strip (max-width: 540px) {
  .ruler { height: 8rem }
  .ruler li { display: flex; align-items: center; gap: 0.25rem; font-size: 0.7rem; writing-mode: vertical-rl }
  .ruler b { display: inline; width: auto; min-height: 0; white-space: nowrap }
}

@media screen and (max-width: 640px) {
  .strip { margin: 0 0.3rem 0 2.7rem }
  .title { top: 0.7rem; width: 3rem; font-size: 0.75rem }
  .title small, .hint { display: none }
}

@media print {
  .hint { display: none }
}
