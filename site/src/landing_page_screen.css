.plan-card { padding: 1.5rem; border-top: 4px solid var(--primary) }
h2 { font: 700 1.75rem var(--font-serif) }
.price { min-height: 2.75rem; margin-top: .25rem; border-bottom: 1px solid var(--border) }
ul { display: grid; gap: 1rem; margin: 1.25rem 0 0; padding: 0; list-style: none }
li { display: flex; gap: .6rem; margin: 0 }
.mark { padding-top: .2rem; color: var(--primary-text) }
.problem { font-size: .8rem }
.is-wrong .mark { color: var(--destructive) }
.is-wrong .words { text-decoration: underline wavy var(--destructive) 1px; text-underline-offset: .2em }
