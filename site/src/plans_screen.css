.plan-row { flex: 1; padding-block: .5rem }
.plan-name { display: grid }
