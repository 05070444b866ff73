.plan-row { flex: 1 }
.plan-name { display: grid }
