.chart { --axis: 4.2rem; --bar-gap: clamp(1px, 0.3vw, 4px); display: grid; gap: 0.6rem; margin: 0; }
.crowded { --bar-gap: 0px; }
.plot { position: relative; padding-left: var(--axis); }

.title {
  display: flex;
  flex-wrap: wrap;
  gap: 0.2rem 0.45rem;
  align-items: center;
  margin: 1rem 0 0.6rem calc(-1 * var(--axis));
  font-size: 0.875rem;
  overflow-wrap: anywhere;
}
.title:first-child { margin-top: 0; margin-bottom: 1rem; }

.bars, .numbers, .picker { display: flex; }
.bars { position: relative; }
.backlog { height: 9.5rem; }
.cards { height: clamp(2.2rem, var(--cards) * 0.5rem, 6rem); }
.column {
  position: relative;
  display: flex;
  flex: 1;
  flex-direction: column-reverse;
  min-width: 0;
  margin-inline: calc(var(--bar-gap) / 2);
}
.column i { flex: none; transition: height 0.25s; }

/* Thin gaps cut each column into its cards. */
.ruled .column { mask: linear-gradient(transparent 1.5px, #000 0) 0 0 / 100% calc(100% / var(--cards)); }

/* Forced colors would paint over the backgrounds that the chart is drawn with. Its words follow them. */
.column, .band, .span, .picker, .legend i { forced-color-adjust: none; }

.usual { background: var(--backlog); }
.extra { background: var(--power); }
.held { background: var(--backlog); }
.filled { background: var(--camera, linear-gradient(90deg, var(--camera-0) 33%, var(--camera-1) 0 66%, var(--camera-2) 0)); }
.spare { background: color-mix(in srgb, var(--backlog) 16%, transparent); }
.short { background: var(--bad); }

/* Every band is as wide as the plot and is clipped to its days, so overlapping patterns line up. */
.band { position: absolute; inset: -0.45rem 0 0; clip-path: inset(0 var(--after) 0 var(--before)); }
.no-filming { --stripes: repeating-linear-gradient(135deg, var(--mark) 0 12%, transparent 0 50%) 0 0 / 6px 6px; }
.own-hours { --dots: radial-gradient(var(--mark) 1.1px, transparent 1.4px) 0 0 / 6px 6px; }
.no-filming, .own-hours { --mark: var(--foreground); background: var(--stripes, none), var(--dots, none); }
.bars .band { --mark: color-mix(in srgb, var(--foreground) 30%, var(--card)); }

.stretch-row { margin-top: 0.4rem; font-size: 0.8rem; overflow-wrap: anywhere; }
.span { position: relative; height: 0.8rem; margin-top: 0.1rem; background: var(--muted); }
.span .band { inset: 0; background-color: color-mix(in srgb, var(--power) 45%, var(--card)); }

/* A label starts where its stretch does, and moves left if it wouldn't fit. */
.stretch-row p { display: flex; }
.stretch-row p::before { content: ""; flex: 0 1 var(--before); }
.stretch-row p > span { flex: none; max-width: 100%; }

/* A rule is a line across the plot, with its label in the margin. */
.rule, .numbers { color: var(--muted-foreground); font-size: 0.72rem; white-space: nowrap; }
.rule {
  position: absolute;
  inset-inline: calc(-1 * var(--axis)) 0;
  display: flex;
  align-items: center;
  height: 0;
}
.rule::after { content: ""; position: absolute; inset-inline: var(--axis) 0; border-top: 1px solid var(--border); }
.cards .rule::after { border-top: 1px dashed var(--muted-foreground); }
.clear { position: absolute; inset: 38% 0 auto; color: var(--good); font-weight: 600; text-align: center; background: var(--card); }

.numbers { position: relative; padding-top: 0.3rem; }
.numbers > span { display: flex; flex: 1; justify-content: center; min-width: 0; }
.numbers .caption { position: absolute; left: calc(-1 * var(--axis)); }

.picker { position: absolute; inset: 1.9rem 0 -0.15rem var(--axis); }
.picker button { position: relative; flex: 1; min-width: 0; height: auto; padding: 0; border: 0; border-radius: 4px; }
.picker button:hover { background: color-mix(in srgb, var(--foreground) 7%, transparent); }
.picker [aria-pressed="true"] { background: color-mix(in srgb, var(--foreground) 7%, transparent); box-shadow: 0 -2px var(--foreground) inset; }
.picker .big::before { content: "★"; position: absolute; top: -0.6rem; left: 50%; translate: -50%; color: var(--close); }

.legend { display: flex; flex-wrap: wrap; gap: 0.2rem 1rem; color: var(--muted-foreground); font-size: 0.8rem; font-weight: 400; }
.legend i { display: inline-block; width: 0.9rem; height: 0.6rem; margin-right: 0.35rem; }
