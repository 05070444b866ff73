.standing { --gap: .4rem; flex-wrap: wrap }
