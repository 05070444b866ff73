.answer { display: grid; gap: .35rem; padding: 1.25rem; border-radius: calc(var(--radius) + .4rem); background: color-mix(in oklab, var(--tint) 10%, var(--background)) }
.answer-holds { --tint: var(--success) }
.answer-needs_label { --tint: var(--warning) }
.answer-unsupported { --tint: var(--destructive) }
small { color: var(--muted-foreground) }
strong { display: flex; align-items: center; gap: .5rem; font: 700 1.5rem / 1.2 var(--font-serif) }
