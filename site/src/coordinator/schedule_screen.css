.parts { --gap: 2rem; max-width: 52rem }
section { --gap: 0.75rem }
.card { padding-bottom: 0.25rem }
