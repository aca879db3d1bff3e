.crossing { display: grid; grid-template-columns: minmax(0, 1fr) 3.25rem minmax(0, 1fr); grid-template-rows: auto 2.75rem auto }

.seated { display: flex; align-items: center; gap: 0.6rem; padding: 0.5rem 0.65rem; border-radius: var(--radius); line-height: 1.25 }
.seated > div { min-width: 0 }
.seated-upper { background: var(--selected); --tone: var(--primary-text) }
.seated-lower { background: var(--warning-soft); --tone: var(--warning) }
.age { color: var(--tone); font-size: 1.25rem; font-weight: 650; font-variant-numeric: tabular-nums }
.name { display: block; font-weight: 500; overflow-wrap: anywhere }

.friends { align-self: center; margin-top: -1.3em; border-bottom: 2px solid var(--input); color: var(--muted-foreground); font-size: 0.75rem; text-align: center }

svg { width: 100%; height: 100%; overflow: visible }
path { stroke: var(--primary); stroke-width: 2; stroke-linecap: round }

.gap { display: flex; align-items: center; margin-inline-start: 1.35rem; padding-inline-start: 0.5rem; border-inline-start: 2px dotted var(--input); color: var(--muted-foreground); font-size: 0.85rem }

@media (width < 30rem) {
  .crossing { grid-template-columns: minmax(0, 1fr) 2.75rem minmax(0, 1fr) }
  .seated { flex-direction: column; align-items: start; gap: 0.1rem }
}
