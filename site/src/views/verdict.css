.verdict { display: flex; gap: 1rem; align-items: center; min-height: 5rem }
h2 { font-size: 1.7rem }
hgroup { gap: 0 }

.postmark {
  display: grid;
  flex: none;
  place-content: center;
  width: 5rem;
  height: 5rem;
  border: 4px double;
  border-radius: 50%;
  color: var(--band);
  text-align: center;
  rotate: -8deg;
  transition: color .2s;
}
.postmark b { font: 700 1.8rem/1 var(--font-letter) }
.postmark small { color: inherit; font-size: .65rem; font-weight: 600 }

.trend { margin-left: .15em; color: var(--muted-foreground) }
.trend :global(svg) { display: inline; width: .9em; height: .9em; vertical-align: -.12em }
[data-trend=backs_down], [data-trend=lurches] { color: var(--flag) }
[data-trend=steps_up], [data-trend=calms_down] { color: var(--good) }
