@import "stet/look";
@import "./website.css";

@palette { color: #4f46e5 }

.hint { display: block; margin-top: 0.35rem; color: var(--muted-foreground) }

.with-aside { display: grid; grid-template-columns: minmax(0, 1fr) 21rem; gap: 2rem; align-items: start }
.with-aside > .stack { --gap: 1.75rem }
.with-aside section { --gap: 0.75rem }
@media (max-width: 56rem) {
  .with-aside { grid-template-columns: minmax(0, 1fr) }
  .aside-first > aside { display: contents }
  .aside-first > aside > :first-child { order: -1 }
}

/* The three kinds of change */
.kind { display: inline-grid; flex: none; place-items: center; width: 1.5em; height: 1.5em; border-radius: 0.35em; color: var(--kind); background: color-mix(in srgb, var(--kind) 14%, transparent) }
.kind svg { width: 0.85em; height: 0.85em; stroke-width: 2.75 }
.kind-addition { --kind: light-dark(#15803d, #6ee7a0) }
.kind-rewrite { --kind: light-dark(#1d4ed8, #93b8fd) }
.kind-removal { --kind: light-dark(#b91c1c, #fca5a5) }

/* The schedule */
.day-strip { display: grid; grid-auto-flow: column; grid-auto-columns: minmax(2.1rem, 1fr); gap: 2px; margin-bottom: 2rem; padding: 0; overflow-x: auto; list-style: none }
.day-strip li { display: grid; justify-items: center; padding: 0.4rem 0; border-radius: 0.5rem; color: var(--muted-foreground) }
.day-strip small { font-size: 0.7rem; color: inherit }
.day-strip .today { box-shadow: inset 0 0 0 1.5px var(--foreground); color: var(--foreground); font-weight: 600 }
.day-strip .busy { background: var(--primary); color: var(--primary-foreground); font-weight: 600 }
.day-strip div { display: flex; flex-wrap: wrap; gap: 2px; justify-content: center; min-height: 5px }
.day-strip i { width: 5px; height: 5px; border-radius: 50%; background: currentColor }

.timeline { margin: 0; padding: 0 0 0 0.4rem; list-style: none }
.timeline > li { --dot: var(--primary); position: relative; display: grid; grid-template-columns: minmax(0, 1fr); gap: 0.75rem; padding: 0 0 1.75rem 1.5rem; border-inline-start: 2px solid var(--border) }
.timeline > .now { --dot: #16a34a }
.timeline > li::before { content: ""; position: absolute; top: 0.3rem; left: -7px; width: 12px; height: 12px; border-radius: 50%; background: var(--dot); box-shadow: 0 0 0 5px var(--background) }

.bundle-card { position: relative; display: grid; gap: 0.5rem; padding: 0.85rem 1rem; overflow-wrap: anywhere }
.bundle-card > * { margin: 0 }
.bundle-card:hover { border-color: var(--primary) }
.bundle-card h3 a { color: inherit; text-decoration: none }
.bundle-card h3 a::after { content: ""; position: absolute; inset: 0 }
.bundle-card ul { display: flex; flex-wrap: wrap; gap: 0.35rem 1rem; margin: 0; padding: 0; font-size: 0.9em; list-style: none }
.bundle-card li, .needs { display: flex; gap: 0.4rem; align-items: center; margin: 0 }
.needs { font-size: 0.9em; color: var(--muted-foreground) }
.needs a { position: relative }

/* A bundle */
.note { white-space: pre-line }
.change { display: grid; grid-template-columns: minmax(0, 1fr); gap: 0.75rem; padding: 1rem }
.change > * { margin: 0 }
.change > .row { --gap: 0.75rem }
.change details { padding: 0; border: 0 }
.change .kind { font-size: 1.4rem }
.change hgroup { flex: 1 1 6rem; gap: 0; overflow-wrap: anywhere }
.change summary { padding: 0; min-height: 0; color: var(--muted-foreground) }
.page-search { width: 100% }
.original-search { margin-top: 0.35rem }
.page-diff { margin-top: 0.5rem }
.release .release-time { font-size: 1.15rem; font-weight: 600; color: var(--primary-text) }
.activity ol { display: grid; gap: 0.75rem; margin: 0; padding-inline-start: 0.9rem; border-inline-start: 2px solid var(--border); list-style: none }
.activity p { margin: 0 }
.activity time { font-size: 0.85em }
.activity button { align-self: start; justify-self: start }

/* Releasing, and the links that it would break */
.release > .row > * { flex: 1 }
.release > :is(button, .button) { width: 100% }
.release-dialog { width: 34rem; padding-bottom: 0; scroll-padding-bottom: 5rem }
.release-dialog footer { position: sticky; bottom: 0; z-index: 1; padding-block: 1rem; border-top: 1px solid var(--border) }
.release-dialog :is(form, footer) { background: inherit }
.release-dialog > form > .form-error { margin-block: -1rem 1.5rem }
.release-dialog .multi-select { margin-top: 0.35rem }
.problems { display: grid; gap: 0.5rem; margin: 0; padding: 0; list-style: none; overflow-wrap: anywhere }
.problems li { padding: 0.6rem 0.85rem; border-inline-start: 3px solid var(--destructive); border-radius: 0.25rem; background: color-mix(in srgb, var(--destructive) 8%, transparent) }
.problems p { margin: 0 }
.problems small { display: block; margin-top: 0.15rem; line-height: 1.45 }
.overwrite { display: flex; flex-flow: row wrap; gap: 0.5rem 1rem; align-items: center }
.overwrite p { flex: 1 1 16rem; margin: 0 }
.idle p { margin: 0; overflow-wrap: anywhere }
.tie { display: flex; gap: 0.5rem; margin: 0; overflow-wrap: anywhere }
.tie svg { flex: none; margin-top: 0.2em }

/* Combining */
.update-dialog { width: 44rem }
.conflict { display: grid; gap: 0.75rem; min-width: 0; justify-items: stretch }
.conflict dl { display: grid; grid-template-columns: repeat(auto-fit, minmax(10rem, 1fr)); gap: 0.5rem; margin: 0 }
.conflict dl > div { padding: 0.5rem 0.75rem; border-radius: 0.4rem; background: var(--muted) }
.conflict dt { font-size: 0.85em; color: var(--muted-foreground) }
.conflict dd { margin: 0; white-space: pre-wrap; overflow-wrap: anywhere }
.conflict .segmented { flex-wrap: wrap; justify-self: start }
.outcome, .carried-page { --gap: 0.5rem }
.carried-page h3, .left-page p { margin: 0; overflow-wrap: anywhere }

/* The editor */
.editor { display: grid; grid-template: auto minmax(0, 1fr) / minmax(0, 1fr); gap: 0; height: calc(100dvh - var(--look-bars)); max-width: none }
.editor > .form-error { margin: 0.75rem 1.25rem }
.toolbar { padding: 0.75rem 1.25rem; border-bottom: 1px solid var(--border) }
.toolbar h1 { font-size: 1rem }
.editor-fields { padding: 1.25rem }
.editor-fields textarea { min-height: 18rem; max-height: none; font-family: var(--font-mono, ui-monospace, monospace); line-height: 1.6 }
.editor-fields .columns { --column-width: 12rem; --gap: 1rem }
.editor .website { min-height: 100% }
.website .broken, .website .call-to-action .broken { color: light-dark(#b91c1c, #fca5a5); background: light-dark(#fee2e2, #4a1d1d); text-decoration: underline wavy }
.target { display: flex; flex: 1; gap: 0.75rem; align-items: baseline }

/* The preview */
.moment-field { display: flex; gap: 0.75rem; align-items: center; width: auto; white-space: nowrap }
.stops { display: flex; overflow-x: auto; margin-bottom: 1.5rem; padding: 0.75rem 0.25rem 0.25rem }
.stops button { --dot: var(--input); position: relative; display: grid; flex: 1 0 10.5rem; gap: 0.1rem; align-content: start; justify-content: start; padding: 0.9rem 1rem 0 0; border-top: 2px solid var(--border); border-radius: 0; text-align: start }
.stops button::before { content: ""; position: absolute; top: -8px; width: 14px; height: 14px; border-radius: 50%; background: var(--dot) }
.stops .reached { --dot: var(--primary) }
.stops button:has(+ .reached) { border-color: var(--primary) }
.stops :is(:hover, [aria-pressed="true"]) strong { color: var(--primary-text) }
.stops [aria-pressed="true"]::before { box-shadow: 0 0 0 4px color-mix(in srgb, var(--primary) 25%, transparent) }
.stops small { color: var(--muted-foreground) }
.browser { overflow: hidden; border: 1px solid var(--border); border-radius: 0.75rem; box-shadow: 0 8px 30px #0001 }
.browser > .row { margin: 0; padding: 0.6rem 1rem; background: var(--muted); font-size: 0.9em }
.browser .website { min-height: 32rem; margin: 0 }
.page-list { margin: 0 -0.5rem; padding: 0; list-style: none }
.page-list li { margin: 0 }
.page-list a { display: flex; flex-wrap: wrap; gap: 0 1rem; align-items: baseline; justify-content: space-between; padding: 0.35rem 0.5rem; border-radius: 0.4rem; color: inherit; text-decoration: none }
.page-list a:is(:hover, [aria-current]) { background: var(--muted) }

/* The table of pages */
.plans { display: grid; gap: 0.35rem }
.plans > div { display: flex; flex-wrap: wrap; gap: 0 0.5rem; align-items: center }

/* Signing in */
.entrance { max-width: 28rem; padding-top: 12vh }
.wordmark { display: flex; gap: 0.5rem; align-items: center; justify-content: center; font-size: 1.5rem; font-weight: 700; color: var(--primary-text) }
.sign-in { width: 100%; max-width: 24rem; margin-inline: auto }
.signed-out { visibility: hidden }
.sign-in-again { width: 26rem; border: 0; background: none; box-shadow: none }
.sign-in-again[open] { display: grid; gap: 1rem }
.sign-in-again > .row { order: -1 }
.sign-in-again::backdrop { background: var(--background) }
fieldset[name=code] { display: contents }
