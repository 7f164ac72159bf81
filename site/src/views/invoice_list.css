h2 { margin-bottom: .75rem }
footer { display: flex; justify-content: end; margin-top: .75rem }

.row-link { text-align: left; font-weight: 600 }
.urgent { color: var(--flag); font-weight: 600 }
