.person { display: inline-flex; align-items: center; gap: .6rem }
