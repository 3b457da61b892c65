.strip {
  --lane-height: 2.4rem;
  margin: 0 0 1.5rem; padding: 1rem 1.75rem;
  border: 1px solid var(--border); border-radius: calc(var(--radius) * 1.5);
  background: var(--card);
  print-color-adjust: exact;
}
.strip-row + .strip-row { margin-top: 1rem }
.pins, .band, .ruler, .names { position: relative }

/* A pin stands on a stem, which is longer in a higher lane. */
.pins, .stem { --lane: var(--wide); height: calc((var(--lane) + 1) * var(--lane-height) + .4rem) }
.stem { position: absolute; bottom: 0; width: 2px; margin-left: -1px; background: var(--tone) }
.pin { position: absolute; z-index: 2; top: 0; left: 50%; translate: -50%; text-decoration: none }
.pin:hover { filter: brightness(1.1) }
.pin :global(svg) { width: .9rem; height: .9rem; stroke-width: 3.5 }
.overdue { outline: 2px solid var(--foreground); outline-offset: 2px }
.pin:focus-visible { outline: 3px solid var(--ring); outline-offset: 2px }

/* The water lies along the dike's lower edge. */
.band { height: 2.5rem; background: var(--muted) }
.stretch { position: absolute; inset-block: 0; background: var(--walked) }
.band > .stretch:not(.unseen) { box-shadow: 1px 0 var(--walked) }  /* hides the seam between two walks */
.unseen {
  z-index: 1; min-width: 3px;  /* so that even one missed meter shows */
  background: repeating-linear-gradient(135deg, var(--unseen) 0 5px, var(--unseen-stripe) 5px 10px);
}
.ruler { height: 1.9rem; background: linear-gradient(var(--water), transparent) }
.ruler > span {
  position: absolute; top: .4rem; translate: -50%;
  font-size: .75rem; font-variant-numeric: tabular-nums; color: var(--muted-foreground);
}
.ruler > span::before {
  content: ""; position: absolute; left: 50%; top: -.4rem; height: .35rem;
  border-left: 1px solid currentColor;
}

.names { height: 1.9rem }
.names > a {
  position: absolute; inset-block: 0; display: grid; place-items: center;
  border-inline: 1px solid var(--card); border-radius: 5px;
  background: var(--muted); color: inherit; font-size: .85rem; font-weight: 550; text-decoration: none;
}
.names > a:hover { background: var(--water) }
.names span { max-width: 100%; padding-inline: .2rem; overflow: hidden; text-overflow: ellipsis; white-space: nowrap }

.legend { display: flex; flex-wrap: wrap; gap: .3rem 1.1rem; margin-top: .9rem; font-size: .8rem; color: var(--muted-foreground) }
.legend > span { display: inline-flex; align-items: center; gap: .4rem }
.swatch { position: static; width: 1.4rem; height: .8rem; border-radius: 2px }
.dot { width: .75rem; height: .75rem; border-radius: 50%; background: var(--tone) }
.dot.overdue { width: .55rem; height: .55rem; background: var(--muted-foreground) }

@media (max-width: 48rem) {
  .strip { padding-inline: 1.4rem }
  .pins, .stem { --lane: var(--narrow) }
  .ruler > span:nth-child(even) { display: none }
  .names > a { font-size: .7rem }
}
