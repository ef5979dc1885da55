@import "stet/look";

/* The blue of a ferry's hull, on the warm grays of a mess room. */
@palette { color: #14507a; gray: warm }

:root { --font-heading: "Iowan Old Style", Charter, Georgia, serif; --font-size: 15px; --radius: 10px }

/* The frame */
.brand { font-family: var(--font-heading) }
/* On a tablet, the bar has no room for both the app's name and a cook's six links. */
@media (48rem < width < 62rem) { .brand span { position: absolute; clip-path: inset(50%) } }
.account-link { color: inherit; text-decoration: none; --gap: .5rem }
.gangway { max-width: 32rem; margin-inline: auto }
.error-page { padding: 4rem 1rem; text-align: center }
.form-page { max-width: 38rem }
.with-aside { display: grid; gap: 2rem; grid-template-columns: minmax(0, 1fr); align-items: start }
@media (min-width: 56rem) { .with-aside { grid-template-columns: minmax(0, 1fr) 21rem } }

/* The crew */
.people select { width: auto }
.shift-heading { margin-block-end: .5rem; font-size: .875rem }
.shift-heading h3 { font: 600 .875rem var(--font-sans); color: var(--muted-foreground) }
.ticks { display: flex; flex-wrap: wrap; gap: .4rem }
.tick { display: flex; align-items: center; gap: .45rem; padding: .45rem .8rem .45rem .65rem; border: 1px solid var(--border); border-radius: 2rem; color: var(--muted-foreground); opacity: 1 }
.tick input { margin: 0 }
.tick:has(:checked) { background: var(--selected); border-color: transparent; color: var(--foreground) }

/* Tonight */
.banner { padding: 1.75rem 1.75rem 3.25rem; border-radius: calc(var(--radius) * 1.6); color: #fff; background: url(./fjord.svg) right bottom / auto 9.5rem no-repeat, #123f61 }
.banner h1 { font-size: 2rem }
.banner p, .banner p a { color: #d3e5f3 }
.banner .app-name { font: 600 2rem var(--font-heading); color: inherit }
.gangway .banner { padding-block-end: 5rem; background-size: auto 6rem }
@media (max-width: 48rem) {
  .banner { padding: 1.25rem 1.25rem 4.25rem; background-size: auto 5.25rem }
  .banner h1 { font-size: 1.7rem }
  .toasts { --toasts-inset: auto 1rem 4.5rem auto }
}
.advice small { white-space: normal }
.advice { --gap: 2rem }
.advice > * { --gap: .75rem; max-width: none }
.advice h2 { display: flex; align-items: center; gap: .5rem; font-size: 1.3rem }
.dish-name { font: 600 1.1rem var(--font-heading); color: inherit; text-decoration: none; overflow-wrap: anywhere }
.dish-name:hover { text-decoration: underline }
.dish-cards { display: grid; gap: .75rem; grid-template-columns: repeat(auto-fit, minmax(12.5rem, 1fr)); margin: 0; padding: 0 }
.dish-cards > li { display: flex; flex-direction: column; gap: .6rem; margin: 0; padding: 1rem; --gap: .5rem }
.dish-cards > li:first-child { background: var(--selected); border-color: var(--ring) }
.dish-cards .dish-name { font-size: 1.25rem }
.dish-cards .button { margin-block-start: auto }
.too-soon h2 svg { color: var(--warning) }
.suggested h2 svg { color: var(--primary-text) }
.rest-meter { display: grid; gap: .3rem; flex: none; width: 8rem; font-size: .82rem }
.rest-meter .track { height: .4rem; border-radius: 1rem; background: var(--accent); overflow: hidden }
.rest-meter .track span { display: block; height: 100%; background: var(--warning-mark) }
.rest-meter.ready .track span { background: var(--success-mark) }

/* The plan */
.plan > li { align-items: start }
.plan > li > div { display: grid; gap: .25rem; justify-items: start; white-space: normal; overflow-wrap: anywhere }
.plan small { white-space: normal }
.plan-dish { display: flex; flex-wrap: wrap; align-items: center; gap: .25rem .75rem; margin: 0 }
.plan-warning { display: flex; gap: .35rem; margin: 0; color: var(--warning); font-size: .875rem }
.plan-warning svg { flex: none; margin-block-start: .15rem }
.planned-today > div { flex: 1; min-width: 0; --gap: .25rem }
.plan-date { flex: none; width: 3.5rem; font-variant-numeric: tabular-nums }
.plan-date strong { display: block }
.stores { max-width: 26rem }
.run { display: grid; grid-template-columns: repeat(2, minmax(0, 1fr)); gap: .75rem; max-width: 26rem }

/* Dinners */
.dish-field { --gap: .375rem }
.diners { display: grid; gap: 1rem }
.leavers { display: grid; gap: .5rem; justify-items: start }
/* A long list scrolls by itself, so that the count stays in view. */
.taken-off ul { max-height: 45dvh; overflow-y: auto }
.taken-off :is(p, a, small) { white-space: normal; overflow-wrap: anywhere }
.stars { display: inline-flex; align-items: center; gap: .25em; font-weight: 600; font-variant-numeric: tabular-nums; vertical-align: bottom }
.stars svg { width: .9em; height: .9em; color: #dd9a1b; fill: currentColor }

/* A dish and its chart */
.dish-report { --gap: 1.5rem }
.dish-report .stats { grid-template-columns: repeat(3, minmax(0, 1fr)); column-gap: 1rem }
.stats dd > .muted { font: 1rem var(--font-sans); letter-spacing: 0 }
.remarks q { white-space: normal; overflow-wrap: anywhere }
.rest-chart { margin: 0; padding: 1.5rem 1rem 0 2rem }
.rest-chart svg { display: block; width: 100%; height: 16rem; overflow: visible }
.rest-chart figcaption { margin-block-start: 2.25rem; color: var(--muted-foreground); font-size: .85rem; text-align: center }
.axes line { stroke: var(--border) }
.axes text { fill: var(--muted-foreground); font-size: .8rem; text-anchor: middle }
.zone { fill: var(--warning-soft) }
.zone-label { fill: var(--warning); font-size: .85rem; font-weight: 600 }
.mark { stroke: var(--chart-1); stroke-linecap: round; opacity: .9 }
.mark.early { stroke: var(--warning-mark) }

/* Rating */
.counted { position: relative; display: inline-flex }
.count { position: absolute; inset: -.45rem -.5rem auto auto; min-width: 1rem; padding-inline: .25rem; border-radius: 1rem; background: var(--destructive-fill); color: var(--destructive-foreground); font-size: .7rem; line-height: 1rem; text-align: center }
.note { margin-inline-start: .5rem; font-style: italic }
.rating-forms { display: grid; gap: 1rem; grid-template-columns: repeat(auto-fill, minmax(min(100%, 26rem), 1fr)) }
main > .rating-form { max-width: 38rem }
.rating-form .send > div { flex: 1 1 9rem }
.rating-form .send input { width: 100% }
.scale { display: grid; grid-template-columns: repeat(5, minmax(0, 1fr)); gap: .25rem; width: 100% }
.scale label { position: relative; display: grid; grid-template-columns: 1fr; justify-items: center; gap: .25rem; padding: .6rem 0; border-radius: var(--radius); font-size: .8rem; white-space: nowrap }
.scale input { position: absolute; inset: 0; width: 100%; height: 100%; margin: 0; opacity: 0; cursor: pointer }
.scale svg { width: 2rem; height: 2rem; color: var(--input); stroke-width: 1.25 }
.scale label:hover { background: var(--muted) }
.scale label:has(:checked) { background: var(--warning-soft); font-weight: 600 }
.scale label:has(:focus-visible) { outline: 2px solid var(--ring) }
.scale label:has(:checked, ~ label :checked) svg { color: #dd9a1b; fill: currentColor }

/* Signing in */
.sign-in { width: 100% }
.signed-out { visibility: hidden }
.sign-in-again { width: 26rem; border: 0; background: none; box-shadow: none }
.sign-in-again[open] { display: grid; gap: 1rem }
.sign-in-again > .row { order: -1 }
.sign-in-again::backdrop { background: var(--background) }
