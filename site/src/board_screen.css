.filters input { flex: 1 1 14rem; max-width: 24rem }
.filters select { width: auto; max-width: 12rem }

.board { display: grid; grid-template-columns: repeat(auto-fit, minmax(min(17rem, 100%), 1fr)); gap: 1rem; align-items: start }
.column { display: grid; gap: .25rem; padding: .75rem; border-radius: calc(var(--radius) + .4rem); background: color-mix(in oklab, var(--tint) 8%, var(--background)) }
.column-holds { --tint: var(--success) }
.column-needs_label { --tint: var(--warning) }
.column-unsupported { --tint: var(--destructive) }
.column h2 { display: flex; align-items: center; gap: .45rem; padding-inline: .25rem; font: 600 1rem var(--font-sans) }
.column h2 + p { padding: 0 .25rem .5rem; font-size: .8rem }
.count { margin-inline-start: auto; font-variant-numeric: tabular-nums }
.column ul { display: grid; grid-template-columns: minmax(0, 1fr); gap: .6rem; margin: 0; padding: 0; list-style: none }

/* A phone, held either way, shows one column at a time. */
.verdict-tabs { display: none }
@media screen and (width < 48rem), screen and (width < 64rem) and (height < 32rem) {
  .verdict-tabs { display: flex }
  .column:not(.is-chosen) { display: none }
}
