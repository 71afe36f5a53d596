/* The site that visitors read. It looks unlike the studio, so that a preview is easy to tell. */
.website, .visitor {
  --paper: light-dark(#fbf7f0, #1c1916);
  --ink: light-dark(#2b2118, #efe7dc);
  --soft-ink: light-dark(#655646, #bcae9d);
  --rule: light-dark(#e7dccb, #3a332b);
  --site-color: light-dark(#a8431a, #f2a271);
  --serif: "Iowan Old Style", "Palatino Linotype", Charter, Georgia, serif;
  background: var(--paper);
  color: var(--ink);
}

.visitor { display: grid; grid-template: 1fr auto / minmax(0, 1fr); min-height: 100dvh }
.visitor > footer { padding: 1.5rem; border-top: 1px solid var(--rule); text-align: center }
.visitor > footer a { color: var(--soft-ink) }

.website { container-type: inline-size; overflow-wrap: anywhere }
/* The editor draws a link as a <u>, so that a click doesn't leave what's being written. */
.website :is(a, u) { color: var(--site-color); text-decoration: underline; text-underline-offset: 0.2em }

.website > header { display: flex; flex-wrap: wrap; gap: 0.5rem 2rem; align-items: baseline; justify-content: space-between; padding: 1.25rem max(1.5rem, 50cqw - 30rem); border-bottom: 1px solid var(--rule) }
.website > header:not(:has(a)) { display: none }
.website > header nav { display: flex; flex-wrap: wrap; gap: 0.25rem 1.5rem; font-size: 0.95rem; font-weight: 500 }
.website > header a { color: inherit; text-decoration: none }
.website > header a:hover { color: var(--site-color) }
.site-name { font: 700 1.4rem var(--serif) }

.website article { display: grid; gap: 1.1rem; max-width: 44rem; margin-inline: auto; padding: clamp(2rem, 7cqw, 5rem) 1.5rem; font-size: 1.06rem; line-height: 1.65 }
.website :where(article > *) { margin: 0 }
.website h1 { font: 700 clamp(2rem, 6cqw, 3.5rem) / 1.08 var(--serif); letter-spacing: -0.02em }
.website h1::before { content: ""; display: block; width: 3rem; height: 4px; margin-bottom: 1.25rem; background: var(--site-color) }
.website h1 + p { font-size: 1.25rem; line-height: 1.5; color: var(--soft-ink) }
.website h2 { margin-top: 1.25rem; font: 700 1.6rem / 1.2 var(--serif) }
.website ul { display: grid; gap: 0.4rem; margin: 0; padding-inline-start: 1.25rem; list-style: square }
.website li::marker { color: var(--site-color) }
.website blockquote { margin: 0.75rem 0; padding: 0.25rem 1.25rem; border-inline-start: 3px solid var(--site-color); font: italic 1.3rem / 1.45 var(--serif); color: var(--soft-ink) }
.website .call-to-action :is(a, u) { display: inline-block; padding: 0.6rem 1.4rem; border-radius: 2rem; background: var(--site-color); color: var(--paper); font-size: 1rem; font-weight: 600; text-decoration: none }
