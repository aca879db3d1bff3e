@import "stet/look";

@palette { color: #4a4fb5; gray: warm }

:root { --radius: 0.6rem; --font-size: 15px }

.own-account { display: flex; align-items: center; gap: 0.5rem; color: inherit; text-decoration: none }
.steps { margin: 0; padding: 0; list-style: none }
input.age { max-width: 7rem }

.sign-in { width: 100%; max-width: 24rem; margin-inline: auto }
.signed-out { visibility: hidden }
.sign-in-again { width: 26rem; border: 0; background: none; box-shadow: none }
.sign-in-again[open] { display: grid; gap: 1rem }
.sign-in-again > .row { order: -1 }
.sign-in-again::backdrop { background: var(--background) }
fieldset[name=code] { display: contents }
