@import "stet/look";

@palette { color: #4a4fb5; gray: warm }

:root { --radius: 0.6rem; --font-size: 15px }

.own-account { display: flex; align-items: center; gap: 0.5rem; color: inherit; text-decoration: none }
.shell nav .badge { background: var(--primary); color: var(--primary-foreground) }
.refusal { justify-items: center; align-items: center; padding: 4rem 1rem; text-align: center }
.steps { margin: 0; padding: 0; list-style: none }
input.age { max-width: 7rem }

.sign-in { width: 100%; max-width: 24rem; margin-inline: auto }
.sign-in button { width: 100% }
.signed-out { visibility: hidden }
.sign-in-again { width: 26rem; border: 0; background: none; box-shadow: none }
.sign-in-again[open] { display: grid; gap: 1rem }
.sign-in-again > .row { order: -1 }
.sign-in-again::backdrop { background: var(--background) }
fieldset[name=code] { display: contents }

/* Something that a volunteer has to answer, and the person whom it's about. */
.question { --gap: 0.85rem; padding: 1.1rem; border-radius: var(--radius); background: var(--selected) }
.question button:not(.primary) { border: 1px solid var(--input); background: var(--card) }
.person { display: flex; align-items: center; gap: 0.75rem; min-width: 0 }
.person > .avatar { flex: none; width: 2.75rem; height: 2.75rem; font-size: 1rem }
.person strong { font-size: 1.15rem }
.person small { display: block; color: var(--muted-foreground) }

/* A grid of candidates or foursomes. */
.cards { display: grid; grid-template-columns: repeat(auto-fill, minmax(min(var(--card-width, 23rem), 100%), 1fr)); gap: 1rem; margin: 0; padding: 0; list-style: none }
.cards > .card { --gap: 0.75rem; align-content: start }
.meetings { color: var(--muted-foreground); font-size: 0.875rem; overflow-wrap: anywhere }

/* A second line in a table's cell. */
.under { display: block; color: var(--muted-foreground); font-weight: 400 }
