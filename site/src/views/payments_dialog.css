.payments { max-height: 14rem; overflow-y: auto }
.payments:empty { display: none }

.pair { display: grid; grid-template-columns: repeat(auto-fit, minmax(9rem, 1fr)); gap: .75rem }
