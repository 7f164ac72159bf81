.paper {
  background: var(--paper);
  border: 1px solid var(--border);
  border-radius: 4px;
  box-shadow: 0 1px 2px #3b2a1014, 0 14px 30px -18px #3b2a1059;
  padding: 0 clamp(1rem, 2.6vw, 2.25rem) 1rem;
}

/* The edge of an airmail envelope. */
.paper::before {
  content: "";
  display: block;
  height: 6px;
  margin: 0 calc(-1 * clamp(1rem, 2.6vw, 2.25rem));
  border-radius: 3px 3px 0 0;
  background: repeating-linear-gradient(-45deg, #c9553f 0 14px, transparent 0 24px, #2f6690 0 38px, transparent 0 48px);
}
