.reminder {
  display: flex;
  gap: .5rem;
  align-items: center;
  justify-content: space-between;
  width: 100%;
  padding: .45rem .7rem;
  border: 1px solid var(--border);
  border-radius: 6px;
  background: var(--paper);
  text-align: left;
}
.reminder:hover { border-color: var(--primary-text) }

b { font-weight: 600 }
small { display: block; color: var(--muted-foreground); font-size: .75rem }
.undid { color: var(--flag) }
