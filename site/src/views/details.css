.details { display: grid; grid-template-columns: minmax(0, 1fr); gap: 1rem; padding-top: 0.5rem }
