.two-lines small { display: block; overflow: hidden; text-overflow: ellipsis; font-weight: 400; color: var(--muted-foreground) }
