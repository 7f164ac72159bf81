.panel { gap: .2rem }
h2 { margin-bottom: .35rem }

.strand { display: grid; grid-template-columns: 6.5rem 1fr; align-items: end; font-size: .8rem }

.track { position: relative; height: 1.3rem; margin: 0 .4rem .55rem; border-bottom: 2px solid color-mix(in srgb, var(--kind) 40%, transparent) }

.before { position: absolute; bottom: 0; translate: -50%; color: var(--muted-foreground); font-size: .68rem; line-height: 1 }
.before::after { content: ""; display: block; width: 1px; height: .5rem; margin: auto; background: currentColor }

.dot {
  position: absolute;
  bottom: -1px;
  width: .85rem;
  height: .85rem;
  min-height: 0;
  padding: 0;
  border-radius: 50%;
  background: var(--kind);
  box-shadow: 0 0 0 1.5px var(--desk);
  translate: -50% 50%;
}
.dot[aria-pressed=true] { z-index: 1; box-shadow: 0 0 0 2px var(--foreground) }

.ends { display: flex; justify-content: space-between; padding-left: 6.9rem; font-size: .7rem }

@media (prefers-reduced-motion: no-preference) {
  .dot { transition: left .25s }
}
