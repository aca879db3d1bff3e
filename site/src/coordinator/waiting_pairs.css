.waiting { margin: 0 -0.6rem; padding: 0; list-style: none }
a { display: block; padding: 0.55rem 0.6rem; border-radius: var(--radius); color: inherit; text-decoration: none }
a:hover { background: var(--muted) }
a[aria-current] { background: var(--selected) }
.names { font-weight: 500; overflow-wrap: anywhere }
small { display: flex; justify-content: space-between; gap: 0.5rem; color: var(--muted-foreground) }

/* A bar from the younger friend's age to the older one's. The margins leave room for the numbers. */
.track { position: relative; display: block; height: 1.4rem; margin-inline: 1.9rem; direction: ltr; background: linear-gradient(var(--border), var(--border)) center / 100% 1px no-repeat }
.span { position: absolute; top: calc(50% - 4px); height: 8px; margin-inline: -4px; border-radius: 4px; background: var(--primary) }
.younger, .older { position: absolute; top: 50%; translate: 0 -50%; padding-inline: 0.3rem; background: var(--behind, var(--background)); color: var(--primary-text); font-size: 0.8rem; font-weight: 600; line-height: 1 }
.younger { right: 100% }
.older { left: 100% }
a:hover { --behind: var(--muted) }
a[aria-current] { --behind: var(--selected) }
