.note { display: block; margin-top: .15rem; color: var(--foreground); font-style: italic }
