.chart { margin: 0 }
.plot { position: relative; height: 16rem; margin: 1.75rem 0 3rem 3.75rem; border-bottom: 1px solid var(--input) }
.plot ol { position: absolute; inset: 0; display: flex; justify-content: space-around; margin: 0; padding: 0; list-style: none }

.limit { position: absolute; inset-inline: 0; border-top: 2px solid var(--foreground) }
.limit span { position: absolute; right: calc(100% + .5rem); translate: 0 -50%; color: var(--muted-foreground); font-size: .8rem; line-height: 1.2; text-align: end }
.limit b { display: block; color: var(--foreground) }

.band { position: absolute; inset-inline: 0 }
.chart .zone { border-bottom: 1px dashed var(--edge); background: color-mix(in srgb, var(--edge) 17%, transparent) }
.zone.lapsing { --edge: var(--dry) }
.zone.at-risk { --edge: var(--caution) }

.counted { --fill: var(--water) }
.earlier { --fill: color-mix(in srgb, var(--water) 30%, var(--card)) }
.excused { --fill: repeating-linear-gradient(135deg, var(--input) 0 2px, var(--muted) 2px 6px) }
.current { --fill: light-dark(#0c3a55, #b5e2f7) }

.year { position: relative; flex: 1; min-width: 0; max-width: 6rem; margin: 0 }
.bar { position: absolute; inset: auto 18% 0; min-height: 2px; border-radius: 4px 4px 0 0; background: var(--fill) }
.bar b { position: absolute; bottom: 100%; left: 50%; translate: -50% -3px; padding-inline: .25rem; border-radius: 4px; background: var(--card); font-size: .75rem; font-weight: 600; line-height: 1.3 }
.earlier .bar b, .excused .bar b, .earlier .label, .excused .label { color: var(--muted-foreground); font-weight: 400 }
.label { position: absolute; top: calc(100% + .35rem); left: 50%; translate: -50%; font-size: .8rem; font-weight: 600; text-align: center }
.label small { display: block; font-size: .68rem }

figcaption { --gap: .25rem 1.25rem; color: var(--muted-foreground); font-size: .8rem }

@media (max-width: 48rem) {
  .plot { height: 12rem; margin: 1.5rem 0 2.25rem 2.75rem }
  .label { font-size: .7rem }
  .bar b, .label small { display: none }
}
