.due-date { display: flex; gap: .35rem; color: var(--primary-text); font-size: .8rem; font-weight: 600; white-space: normal }
.due-date > :first-child { flex: none; margin-top: .15em }
strong { color: var(--destructive) }
.announcement { margin-top: .35rem }
