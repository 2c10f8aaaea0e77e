.details { display: grid; grid-template-columns: minmax(0, 1fr); gap: 1rem; padding-top: 0.5rem }

.details :global([role="tablist"]) { flex-wrap: wrap; row-gap: 0 }

@media print {
  .details { display: block; padding: 0; border: 0 }
  .details :global([role="tablist"]) { display: none }
}
