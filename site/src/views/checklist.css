.checklist { display: grid; grid-template-columns: repeat(auto-fit, minmax(max(15rem, 40%), 1fr)); gap: .9rem 1.25rem; margin: 0; padding: 0; list-style: none; font-size: .85rem }

.check { display: grid; grid-template-columns: auto 1fr; gap: .5rem; margin: 0; color: var(--flag) }
.check.met { color: var(--good) }
.check > :global(svg) { margin-top: .15rem }

h3 { margin: 0; color: inherit; font: 600 .9rem/1.4 var(--font-sans) }
p { margin: 0; color: var(--muted-foreground); line-height: 1.4 }

.link { text-decoration: underline }

form { display: flex; flex-flow: row nowrap; gap: .6rem; align-items: center; margin-top: .3rem }
form .link { align-self: center; margin: 0 }
form input { width: auto }
