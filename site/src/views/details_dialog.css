.pair { display: grid; grid-template-columns: auto minmax(0, 1fr); gap: .75rem }
