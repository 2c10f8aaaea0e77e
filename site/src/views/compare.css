b { display: inline-block; width: 2.6rem }
small { color: var(--muted-foreground) }

.mini { display: grid; gap: 2px; width: clamp(9rem, 22vw, 22rem) }
.mini span { height: 0.55rem; overflow: hidden; border-radius: 3px; background: var(--buyer) }
.mini i { display: block; height: 100%; background: var(--seller); box-shadow: 2px 0 var(--card) }
