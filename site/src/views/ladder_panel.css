.keys { display: flex; flex-wrap: wrap; gap: .25rem .75rem; font-size: .75rem }
.keys span { display: flex; gap: .25rem; align-items: center }

.controls { display: flex; gap: .4rem }
.controls button { flex: 1 }

ol { position: relative; display: grid; gap: 2px; margin: 0 -.5rem; padding: 0; list-style: none }
li { margin: 0 }

/* The ladder's two rails, which the scores cross like rungs. */
ol::before {
  content: "";
  position: absolute;
  inset: 0 auto 0 .85rem;
  width: 1.05rem;
  border-inline: 2px solid color-mix(in srgb, var(--foreground) 16%, transparent);
  box-sizing: border-box;
}

.rung {
  position: relative;
  display: grid;
  grid-template-columns: auto 1fr;
  gap: .65rem;
  align-items: baseline;
  width: 100%;
  padding: .45rem .5rem;
  border-radius: 8px;
  text-align: left;
  transition: background .15s, box-shadow .15s;
}
.rung:hover { background: color-mix(in srgb, var(--band) 9%, transparent) }
.rung[aria-pressed=true] { background: var(--paper); box-shadow: 0 0 0 2px var(--band), 0 4px 12px -4px #0004 }

.wording { font: 1rem/1.3 var(--font-letter); overflow-wrap: anywhere }
.rung small { display: block; color: var(--band); font-size: .72rem; font-weight: 600 }

/* On a phone the ladder is below the letter, so its buttons stay in reach at the bottom. */
@media (max-width: 46rem) {
  .keys { display: none }
  .controls { position: fixed; z-index: 2; inset: auto 0 0; padding: .6rem .75rem; background: var(--paper); border-top: 1px solid var(--border) }
  .controls button { min-height: 2.75rem }
}
