.conversation { flex-wrap: wrap }
.about { flex: 1 1 13rem; overflow-wrap: anywhere }
.clock { align-self: start; font-variant-numeric: tabular-nums }
.buttons { --gap: 0.5rem; flex: none; margin-inline-start: auto }
