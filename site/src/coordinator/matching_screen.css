.matching { display: grid; gap: 2rem; align-items: start; margin-top: 1.5rem }
.rank { color: var(--muted-foreground); font-weight: 600; font-variant-numeric: tabular-nums }

@media (width >= 60rem) {
  .matching { grid-template-columns: minmax(0, 1fr) 19rem }
}
