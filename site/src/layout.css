.whoami { flex-wrap: nowrap; justify-content: space-between }
.whoami > a { display: flex; align-items: center; gap: .6rem; min-width: 0; color: inherit; text-decoration: none }
.whoami small { display: block; color: var(--muted-foreground) }
@media print { .whoami { display: none } }

.signed-out { visibility: hidden }
