.sentence-card { display: grid; grid-template-columns: minmax(0, 1fr); gap: .5rem; padding: .9rem }
.is-wrong { border-color: var(--destructive); box-shadow: 0 0 0 1px var(--destructive) }
.chips, .publish-buttons { --gap: .3rem }
.card-end { --gap: .4rem; margin-top: .15rem; padding-top: .6rem; border-top: 1px solid var(--border) }
