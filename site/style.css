@import "stet/look";

@palette { color: #17697a; gray: warm }

:root {
  --font-heading: "Iowan Old Style", Charter, Georgia, "Liberation Serif", serif;
  --radius: 8px;
  --desk: light-dark(#f1ecdf, #15191a);
  --paper: light-dark(#fffdf6, #1f2526);
  --rule: light-dark(#ddd5c0, #394243);
  --downstream: light-dark(#1f7f93, #5cc0d2);
  --upstream: light-dark(#9a3f97, #e092dc);
  --flag: light-dark(#b4480c, #ffa15e);
  --tape: #f7ce3e;
}

html, body { background: var(--desk) }
h1, h2 { font-family: var(--font-heading) }
h1, h2, h3, p { margin: 0 }

.page { max-width: 84rem; margin-inline: auto; padding: 0 1.25rem 3rem }

.masthead { display: flex; flex-wrap: wrap; align-items: center; gap: .25rem 1rem; padding-block: .7rem }
.masthead h1 { display: flex; align-items: center; gap: .5rem; font-size: 1.45rem }
.masthead h1 svg { color: var(--downstream) }
.tools { display: flex; flex-wrap: wrap }
.masthead > :has(+ .tools) { margin-inline-end: auto }
.site { color: var(--muted-foreground) }

main { display: grid; grid-template-columns: minmax(0, 1fr) 21rem; gap: 1rem; align-items: start }

.stage, .paper { background: var(--paper); border: 1px solid var(--rule); border-radius: 12px }
.stage { overflow: hidden }
.stage svg[role=img] { display: block; width: 100%; user-select: none }

.panel { display: grid; gap: .85rem; padding: 1rem }
.panel h2, dialog h2 { font-size: 1.35rem; line-height: 1.2 }
.findings { display: grid; grid-template-rows: auto 1fr; gap: 1rem; align-self: stretch }
.onward { display: flex; gap: .5rem }
.onward button { flex: auto }
.onward button:not(.primary) { background: var(--paper); border: 1px solid var(--rule) }
.aside { padding-left: .75rem; border-left: 3px solid var(--tape) }
#guidance { min-height: 3lh }
.caption { display: flex; flex-wrap: wrap; justify-content: space-between; align-items: baseline; gap: 0 1rem; padding: .6rem 1rem .2rem }
.caption h3 { font-size: .85rem }
.caption b { font-size: 1.25rem; font-variant-numeric: tabular-nums }
.downstream { color: var(--downstream); font-weight: 600 }
.upstream { color: var(--upstream); font-weight: 600 }
.flagged { color: var(--flag) }

.limits { display: grid; grid-auto-flow: column; grid-auto-columns: 1fr; gap: .4rem; margin: 0; text-align: center }
.limits div { display: flex; flex-direction: column-reverse; justify-content: start; padding: .45rem .3rem; border-radius: 8px; background: var(--desk) }
.limits dd { margin: 0; font-size: 1.35rem; font-weight: 700; line-height: 1.2; font-variant-numeric: tabular-nums }
.limits dt { font-size: .75rem; font-weight: 400; line-height: 1.2; color: var(--muted-foreground) }

@media (prefers-reduced-motion: reduce) { .with-motion { display: none } }
@media (prefers-reduced-motion: no-preference) { .without-motion { display: none } }

@media (max-width: 60rem) {
  .page { padding-inline: .6rem }
  main { grid-template-columns: minmax(0, 1fr); gap: .6rem }
  .findings { display: contents }
}
