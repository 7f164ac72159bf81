.invoice-bar { display: flex; flex-wrap: wrap; gap: .4rem 1rem; align-items: center; margin-bottom: 1.25rem; padding: .5rem 0; border-block: 1px solid var(--border) }

hgroup { display: flex; flex-wrap: wrap; gap: 0 .75rem; align-items: baseline; min-width: 0 }
h2 { max-width: min(100%, 28rem); font-size: 1.15rem; overflow: hidden; text-overflow: ellipsis; white-space: nowrap }

.buttons { display: flex; flex-wrap: wrap; gap: .4rem; align-items: center }
.book { margin-left: auto }

@media (max-width: 46rem) {
  .invoice-bar { margin-bottom: .75rem }
  .book { order: -1; width: 100% }
  .book small { flex: 1 }
}
