@import "stet/look";

/* The build works out the page's colors from this one. `stet doc PAGE-PARTS.look` has the other settings, and the classes. */
@palette { color: #14578a; gray: cool }

:root { --radius: 0.5rem; --font-heading: "Iowan Old Style", "Palatino Linotype", Georgia, "Liberation Serif", serif }

.account-link { display: flex; align-items: center; gap: 0.5rem; color: inherit; text-decoration: none }
.short-form { max-width: 28rem }

/* Signing in */
.welcome { display: grid; grid-template-columns: repeat(auto-fit, minmax(min(26rem, 100%), 1fr)); align-items: center; min-height: 100dvh }
.welcome > section { --gap: 1.5rem; align-self: stretch; align-content: center; justify-content: center; padding: clamp(1.5rem, 6vw, 6rem); color: #fff; background: linear-gradient(165deg, #17649e, #0a2740) }
.welcome > section h1 { font-size: clamp(1.75rem, 3.6vw, 3rem); line-height: 1.1; color: inherit }
.welcome ol { display: grid; gap: 0.75rem; max-width: 28rem; padding-inline-start: 1.25rem; font-size: 1.05rem; color: #d6e7f5 }
.welcome > .sign-in { width: calc(100% - 2rem); margin-block: 1.5rem }

.sign-in { width: 100%; max-width: 24rem; margin-inline: auto }
.signed-out { visibility: hidden }
.sign-in-again { width: 26rem; border: 0; background: none; box-shadow: none }
.sign-in-again[open] { display: grid; gap: 1rem }
.sign-in-again > .row { order: -1 }
.sign-in-again::backdrop { background: var(--background) }
fieldset[name=code], fieldset[name=to_seller] { display: contents }

/* The lists */
.list-cards { display: grid; grid-template-columns: repeat(auto-fill, minmax(min(20rem, 100%), 1fr)); gap: 1rem; padding: 0; list-style: none }
.list-cards .card { height: 100%; align-content: start; color: inherit; text-decoration: none }
.list-cards .card:hover { border-color: var(--primary) }
.facts { display: grid; gap: 0.35rem; margin: 0 }
.facts > div { display: flex; align-items: baseline; justify-content: space-between; gap: 1rem }
.facts dt { color: var(--muted-foreground); font: inherit }
.facts dd { margin: 0; text-align: end; font-variant-numeric: tabular-nums }
.back { display: inline-flex; align-items: center; gap: 0.25rem; justify-self: start; text-decoration: none }
.pair { display: grid; grid-template-columns: repeat(auto-fit, minmax(min(11rem, 100%), 1fr)); gap: 1rem }
.after-name { margin-inline-start: 0.75rem }

/* Gains, losses and their bars */
:root { --gain: light-dark(#0b7a55, #52d3a2); --loss: light-dark(#b4451b, #ff9d73) }
.change { color: var(--muted-foreground); font-variant-numeric: tabular-nums; white-space: nowrap }
.change.gain { color: var(--gain) }
.change.loss { color: var(--loss) }
.cap-bar { position: relative; display: flex; width: 100%; min-width: 12rem; height: 0.875rem; print-color-adjust: exact }
.kept { background: var(--primary) }
.received { background: light-dark(#4cc29a, #2f9c76) }
.excess { background: repeating-linear-gradient(135deg, var(--loss) 0 2px, transparent 2px 5px) }
.cap-line { position: absolute; inset-block: -0.6rem; border-left: 2px dotted var(--foreground) }
.legend { display: flex; gap: 1rem; margin: 0; padding: 0; list-style: none; font-size: 0.85rem; color: var(--muted-foreground) }
.legend span { display: inline-block; width: 0.75rem; height: 0.75rem; margin-inline-end: 0.35rem; vertical-align: -0.05rem }

/* Importing */
dialog.roomy { width: 44rem }
.sources { align-items: end }
.sources > :has(select) { flex: 1 }
.pasted { min-height: 9rem; max-height: 35vh; font-family: ui-monospace, monospace; font-size: 0.85rem; tab-size: 8 }
.problems { display: block; padding-inline-start: 2rem }
.outline { --gap: 0.25rem; display: grid; max-height: 8rem; overflow: auto }

/* The register of owners */
.owner-sheet { --gap: 1.5rem }
.owner-sheet section { --gap: 0.75rem }

/* The top of a list's screen */
.list-title { --gap: 0.75rem; margin-inline-end: auto }
.look-alikes, .clashes { --gap: 0.5rem; display: grid }
.look-alikes { margin-top: 1.25rem }
.look-alikes > *, .clashes > * { margin-block: 0 }
.look-alikes ul, .clashes ul { max-height: 12rem; overflow: auto; overflow-wrap: anywhere }
.totals { margin-block: 1.25rem; padding: 1rem 1.5rem; border: 1px solid var(--border); border-radius: var(--radius); background: var(--card) }
.totals > div { padding: 0; border: 0 }
.totals .figure { font-size: clamp(1.05rem, 2.2vw, 1.5rem); white-space: nowrap }
.progress { display: grid; grid-template-columns: repeat(3, 1fr); gap: 0.375rem; padding: 0; list-style: none }
.progress li { display: grid; align-content: start; gap: 0.1rem; margin: 0; padding-top: 0.6rem; border-top: 4px solid var(--border); color: var(--muted-foreground) }
.progress li span { font-size: 0.875rem; color: var(--muted-foreground) }
.progress li.done { border-color: var(--primary); color: var(--foreground) }
.progress li[aria-current] { border-color: light-dark(#dd9a12, #e9b340); color: var(--foreground) }

/* An owner's quota, and objections */
.facts .own { margin-top: 0.35rem; padding-top: 0.6rem; border-top: 1px solid var(--border); font-weight: 600 }
.facts .own dt { color: inherit }
.owner-choice { max-width: 28rem }
.own-quota { --gap: 1.25rem }
.own-quota > h2, .transfers-title { margin-top: 1rem }
.transfers-title h2, .transfers-title + p { margin-block: 0 }
.headline { display: flex; flex-wrap: wrap; align-items: center; justify-content: space-between; gap: 1rem 3rem; padding: 1.25rem 1.5rem; border-radius: var(--radius); color: #fff; background: linear-gradient(120deg, #17649e, #0a2740); print-color-adjust: exact }
.headline hgroup { display: grid; flex: 2 1 18rem; gap: 0.15rem }
.headline h2 { font: 700 2.25rem/1.15 var(--font-heading); color: inherit }
.headline p, .headline dt { margin: 0; color: #d6e7f5 }
.headline .facts { flex: 1 1 16rem }
.estimate { --gap: 0.5rem; padding: 0.875rem 1rem; border-radius: var(--radius); background: var(--muted) }
.statement { min-height: 7rem }
.objection { --gap: 0.75rem }
.objection > *, .ruling > *, .estimate > *, dialog form > p { margin-block: 0 }
.objection blockquote { max-width: 48rem; padding: 0.1rem 0 0.1rem 0.875rem; margin: 0; border-inline-start: 3px solid var(--border); color: inherit; white-space: pre-wrap; overflow-wrap: anywhere }
.byline { display: flex; flex-wrap: wrap; gap: 0.25rem 1.25rem; font-size: 0.85rem }
.byline span { display: inline-flex; align-items: center; gap: 0.3rem }
.ruling { --gap: 0.5rem; padding-top: 0.75rem; border-top: 1px solid var(--border) }
.seller > *, .seller input, .owner-to-keep > *, .owner-to-keep input { width: 100% }
.sides > div { justify-content: start }
.sides dt { flex: 0 0 3rem }
.sides dd { text-align: start }

/* Previews */
.review { --column-width: 24rem; align-items: start }
.hearing-note { display: block; white-space: normal }
.related { --gap: 0.5rem }
.related ul { max-height: 16rem; margin: 0; overflow: auto }
.preview { margin-top: 1.5rem; padding-top: 0; border-top: 0 }
.impact-summary { font-size: 1.05rem; font-weight: 500 }
.marked { font-weight: 700 }
.change-bar { display: grid; grid-template-columns: 1fr 1fr; width: 100%; min-width: 12rem; padding-block: 0.3rem; background: linear-gradient(var(--input), var(--input)) center / 1px 100% no-repeat; print-color-adjust: exact }
.change-bar span { height: 0.875rem }
.change-bar .loss { justify-self: end; background: var(--loss) }
.change-bar .gain { grid-column: 2; background: var(--gain) }
.reckoning { width: min(100%, 32rem); margin-inline-start: auto }
