@import "stet/look";

@palette { color: #17527d }

:root {
  --font-size: 14px;
  --font-heading: "Iowan Old Style", Charter, Georgia, "Liberation Serif", serif;
  --radius: 8px;

  --desk: light-dark(#f4f1ea, #10161c);
  --navy: #12293d;
  --seller: light-dark(#1b6299, #6db3e8);
  --buyer: light-dark(#a9540a, #f0ac5c);
  --safe: light-dark(#26734d, #6cc79a);
  --exposed: light-dark(#b92c2c, #ff9088);
  --bank: light-dark(#6a4aa3, #b9a0ea);
  --idle: light-dark(#5b6670, #a3aeb8);
  --on-tone: light-dark(#fff, #10161c);
}

html, body { background: var(--desk); print-color-adjust: exact }

h1, h2, h3 { font-family: var(--font-heading) }

/* Each party and each state has one color, which it keeps everywhere on the page. */
[data-tone] { --tone: var(--idle); --wash: color-mix(in srgb, var(--tone) 13%, var(--card)) }
[data-tone="seller"] { --tone: var(--seller) }
[data-tone="buyer"] { --tone: var(--buyer) }
[data-tone="insured"], [data-tone="in_time"] { --tone: var(--safe) }
[data-tone="uninsured"], [data-tone="late"], [data-tone="unpaid"] { --tone: var(--exposed) }
[data-tone$="_bank"], [data-tone="relay"] { --tone: var(--bank) }

.sheet {
  padding: 1.1rem 1.25rem;
  border: 1px solid var(--border);
  border-radius: 12px;
  background: var(--card);
}

@media screen and (max-width: 640px) {
  .sheet { padding: 0.85rem 0.75rem }
}

@media (prefers-reduced-motion: reduce) {
  *, *::before, *::after { transition: none !important; animation: none !important }
}

@media print {
  :root { --desk: #fff; font-size: 12px; --font-size: 11px }
}
