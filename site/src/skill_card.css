.skill { display: flex; flex-direction: column; gap: .75rem }
.skill > :is(header, div, p) { margin: 0 }
.skill > header { display: flex; flex-wrap: nowrap; align-items: start; justify-content: space-between; gap: .75rem }
.skill > header h2 { font-size: 1.25rem; margin: 0 }
.skill > footer { display: flex; flex-wrap: wrap; align-items: center; justify-content: start; gap: .5rem; margin-top: auto }
.skill :global(.status) { min-width: 0; white-space: normal; overflow-wrap: anywhere }
.next-step { color: var(--muted-foreground) }
.is-seen_once .next-step { color: inherit }
.advice { font-style: italic }

.track { display: grid; grid-template-columns: 7rem 1fr 7rem; align-items: start; text-align: center }
.track small { color: var(--muted-foreground) }
.gap { display: grid; gap: .1rem; margin-inline: -1.6rem }
.rail { height: 4px; border-radius: 2px; background: var(--border) }
.rail > div { height: 100%; border-radius: inherit; background: var(--stage) }

.stamp { display: grid; justify-items: center }
.signer { margin-top: .35rem; font-size: .85rem; line-height: 1.25; color: var(--muted-foreground); overflow-wrap: anywhere }
.ring { display: grid; place-items: center; width: 3rem; height: 3rem; border: 2px dashed var(--unstarted); border-radius: 50% }
.ring :global(svg) { width: 1.5rem; height: 1.5rem; stroke-width: 3 }
.given .signer { color: inherit; font-weight: 600 }
.given .ring {
  border: 4px double var(--stage);
  background: color-mix(in srgb, var(--stage) 12%, transparent);
  color: var(--stage);
  rotate: -8deg;
}
