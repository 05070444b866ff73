.correction { display: grid; gap: .75rem 2.5rem; align-items: start }
.correction > .row { grid-column: 1 / -1; padding-top: .75rem; border-top: 1px solid var(--border) }
.correction .words { font-size: 1.3rem }
@media (width >= 64rem) { .correction { grid-template-columns: minmax(0, 3fr) minmax(0, 2fr) } }
