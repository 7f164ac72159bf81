ul { margin: 0; padding: 0; list-style: none }

.choice { display: flex; gap: .5rem; align-items: center; justify-content: space-between; min-height: 2.4rem; margin: 0; padding: .25rem 0; border-top: 1px solid var(--border) }
.choice button { flex: none }
.chosen .name { font-weight: 600 }

small { display: block; color: var(--flag); font-size: .75rem }
