.tools { --gap: 0.15rem }

.segmented { max-width: 100%; flex-wrap: wrap }

.stack :global(td input), .stack :global(td select) { width: 100%; min-width: 4.5rem; font-size: 0.93rem }
.stack :global(td input[inputmode]) { max-width: 6.5rem; text-align: right }
.stack :global(td) { padding-inline: 0.3rem }
.stack :global(th) { padding-inline: 0.3rem; white-space: normal }
.stack :global(p.muted) { margin: 0 }
.stack :global(.row > p) { flex: 1 1 20rem }
