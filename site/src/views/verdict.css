.verdict { display: flex; gap: 1rem; align-items: center; min-height: 5rem }
h2 { font-size: 1.7rem }
hgroup { gap: 0 }

.postmark {
  display: grid;
  flex: none;
  place-content: center;
  width: 5rem;
  height: 5rem;
  border: 4px double;
  border-radius: 50%;
  color: var(--band);
  text-align: center;
  rotate: -8deg;
  transition: color .2s;
}
.postmark b { font: 700 1.8rem/1 var(--font-letter) }
.postmark small { color: inherit; font-size: .65rem; font-weight: 600 }

.trend { margin-left: .15em; color: var(--muted-foreground) }
.trend :global(svg) { display: inline; width: .9em; height: .9em; vertical-align: -.12em }
[data-trend=backs_down], [data-trend=lurches] { color: var(--flag) }
[data-trend=steps_up], [data-trend=calms_down] { color: var(--good) }

.stamp {
  flex: none;
  margin: 0 .25rem 0 auto;
  padding: .25rem .6rem;
  border: 2px solid;
  border-radius: 4px;
  color: var(--flag);
  font-size: .8rem;
  font-weight: 700;
  letter-spacing: .1em;
  text-transform: uppercase;
  rotate: 3deg;
}
.stamp.ready { color: var(--good); rotate: -4deg }

@media (prefers-reduced-motion: no-preference) {
  .stamp.ready { animation: stamp .25s ease-in }
}

@keyframes stamp {
  from { scale: 1.7; opacity: 0 }
}

@media (max-width: 46rem) {
  .verdict { gap: .7rem }
  h2 { font-size: 1.3rem }
  .stamp { width: min-content; padding: .2rem .35rem; font-size: .65rem; text-align: center }
}
