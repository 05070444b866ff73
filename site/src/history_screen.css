.history { display: grid; gap: 1rem; max-width: 52rem; padding: 0; list-style: none }
li { display: grid; grid-template-columns: auto minmax(0, 1fr) auto; gap: .75rem; align-items: center; margin: 0 }
.detail { margin-top: .1rem; font-size: .8rem }
