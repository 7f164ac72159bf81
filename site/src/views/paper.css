.paper {
  background: var(--paper);
  border: 1px solid var(--border);
  border-radius: 4px;
  box-shadow: 0 1px 2px #3b2a1014, 0 14px 30px -18px #3b2a1059;
  padding: 0 clamp(1rem, 2.6vw, 2.25rem) 1rem;
}

/* The edge of an airmail envelope. */
.paper::before {
  content: "";
  display: block;
  height: 6px;
  margin: 0 calc(-1 * clamp(1rem, 2.6vw, 2.25rem));
  border-radius: 3px 3px 0 0;
  background: repeating-linear-gradient(-45deg, #c9553f 0 14px, transparent 0 24px, #2f6690 0 38px, transparent 0 48px);
}

header { display: flex; flex-wrap: wrap; gap: .25rem; align-items: center; padding-top: .5rem }
header .end { margin-left: auto }

.sending { display: flex; gap: .25rem }

@media (max-width: 30rem) {
  .sending { width: 100%; justify-content: end }
}

.sheet { min-height: 19rem; padding: 1rem 0 1.25rem }

.typing { margin: 0 -.75rem; padding: .5rem 0 .75rem }

.sentence {
  padding: .12em .15em;
  margin: 0 .1em 0 -.15em;
  border-radius: 4px;
  cursor: pointer;
  box-decoration-break: clone;
  -webkit-box-decoration-break: clone;
  scroll-margin-block: 7rem;
}
.sentence:hover { background: color-mix(in srgb, var(--primary-text) 7%, transparent) }
.sentence[aria-pressed=true] { background: color-mix(in srgb, var(--primary-text) 9%, transparent); box-shadow: 0 0 0 1px var(--primary-text) }
.sentence:focus { outline: none; box-shadow: 0 0 0 2px var(--primary-text) }

.tag { margin-left: .3rem; white-space: nowrap; vertical-align: .12em; user-select: none }

.undoes { margin-left: .25rem; color: var(--flag); font: 600 .72rem var(--font-sans); white-space: nowrap; vertical-align: .2em; user-select: none }
.undoes :global(svg) { display: inline; margin-right: .15rem; vertical-align: -.2em }
