@import "stet/look";

/* The build works out the page's colors from this one. */
@palette { color: #14658f; gray: warm }

:root {
  --font-heading: "Iowan Old Style", Charter, Georgia, serif;
  --water: light-dark(#1f7bab, #4aa8d8);
  --dry: light-dark(#c4512b, #e8825c);
  --caution: light-dark(#e3a52b, #e8b64c);
}

.me { display: flex; align-items: center; gap: .5rem; color: inherit; text-decoration: none }
.field-pairs { display: grid; grid-template-columns: repeat(auto-fit, minmax(13rem, 1fr)); gap: 1rem }
.field-pairs input { width: 100% }
.wide-dialog { width: 40rem }
.problem { max-width: 32rem; margin: 4rem auto }
.small-form { max-width: 26rem }

/* Safe water is blue and lapsing water is the color of clay. What's at risk is striped. */
.safe { --fill: var(--water) }
.lapsing { --fill: var(--dry) }
.at-risk { --fill: repeating-linear-gradient(135deg, var(--caution) 0 5px, var(--water) 5px 8px) }
.split-bar { display: flex; height: .9rem; overflow: hidden; border-radius: 99px }
.split-bar > i { background: var(--fill) }
.key { display: inline-block; width: .75rem; height: .75rem; margin-inline-end: .4rem; border-radius: 3px; background: var(--fill); vertical-align: -1px }

.figures { display: flex; flex-wrap: wrap; gap: .75rem 2.5rem }
@media (max-width: 48rem) { .figures { display: grid; grid-template-columns: 1fr 1fr; column-gap: 1rem } }
.figures dt { color: var(--muted-foreground); font-size: .875rem }
.figures dd { display: block; margin: 0; font-size: 1.4rem; font-weight: 600; font-variant-numeric: tabular-nums }
.figures small { display: inline; color: var(--muted-foreground); font-size: .8rem; font-weight: 400 }

.permit-cards { display: grid; grid-template-columns: repeat(auto-fill, minmax(min(26rem, 100%), 1fr)); gap: 1.25rem }
.permit-cards > * { align-content: start }
.permit-card { position: relative }
.permit-card:hover { border-color: var(--water) }
.permit-card header { flex-wrap: nowrap; align-items: start }
.permit-card h2 a { color: inherit; text-decoration: none }
/* The link covers its whole card. */
.permit-card h2 a::after { content: ""; position: absolute; inset: 0 }
.advice { font-weight: 600 }
.below { display: block; color: var(--muted-foreground) }

.effect { padding: .75rem 1rem; border-radius: var(--radius); background: var(--muted) }
.year-buttons { --gap: .4rem; justify-content: end }

.card.notice { border-color: var(--dry); border-inline-start-width: .4rem }
.has-notice { color: var(--dry); font-weight: 600; white-space: nowrap }
.notice q, .answer q, .past-notices q { overflow-wrap: anywhere; white-space: pre-line }

.outlook { display: flex; flex-wrap: wrap; gap: 1rem }
.verdict { flex: 3 1 32rem }
.planner { flex: 1 1 19rem; --gap: .75rem }
.planner input { width: 100% }
.outcome { font-weight: 600 }
.verdict h2 { font-size: 1.6rem }
.reasons { max-width: 48rem; color: var(--muted-foreground) }

.guide { align-items: stretch }
.guide-text { --gap: .5rem; max-width: 44rem }
.guide-text h2 { margin-top: 1rem }

/* The screens that need no account. */
.doorway { display: grid; grid-template-columns: 1fr 1fr; min-height: 100dvh }
.doorway > aside { display: grid; align-content: center; gap: 1rem; padding: 12%; color: #fff; background: linear-gradient(170deg, #0c3a55, #14658f 70%, #2b8aa8) }
.doorway > aside svg { width: 3rem; height: 3rem }
.doorway > aside strong { font: 600 2.5rem/1.1 var(--font-heading) }
.doorway > aside p { max-width: 28rem; font-size: 1.1rem }
.doorway > main { place-self: center; width: min(26rem, 100%); padding: 1rem }

@media (max-width: 48rem) {
  .doorway { grid-template: auto 1fr / 1fr }
  .doorway > aside { padding: 1.5rem }
  .doorway > aside strong { font-size: 1.75rem }
}

.sign-in { width: 100%; max-width: 24rem; margin-inline: auto }
.signed-out { visibility: hidden }
.sign-in-again { width: 26rem; border: 0; background: none; box-shadow: none }
.sign-in-again[open] { display: grid; gap: 1rem }
.sign-in-again > .row { order: -1 }
.sign-in-again::backdrop { background: var(--background) }
fieldset[name=code] { display: contents }
