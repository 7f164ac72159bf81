.masthead { display: flex; flex-wrap: wrap; gap: .5rem 1rem; align-items: center; justify-content: space-between; margin-bottom: 1.25rem }
.masthead hgroup { display: flex; flex-wrap: wrap; gap: 0 1rem; align-items: baseline }
.masthead h1 { font-size: 1.9rem }
.masthead em { font-weight: 400; color: light-dark(#b8452f, #ee9583) }
.unreadable { margin: 0 0 1.25rem }
