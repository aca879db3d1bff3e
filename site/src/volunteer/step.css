.step { position: relative; display: grid; grid-template-columns: 2rem minmax(0, 1fr); gap: 1rem; padding-bottom: 1.25rem }

/* The line down to the next step. */
.step:not(:last-child)::before { content: ""; position: absolute; inset-block: 2.9rem -0.6rem; inset-inline-start: calc(1rem - 1px); width: 2px; background: var(--border) }
.step-done:not(:last-child)::before { background: var(--primary) }

.marker { display: grid; place-items: center; width: 2rem; height: 2rem; margin-top: 0.75rem; border: 2px solid var(--border); border-radius: 50%; font-weight: 600; color: var(--muted-foreground) }
.step-current .marker { border-color: var(--primary); color: var(--primary-text) }
.step-done .marker { border-color: var(--primary); background: var(--primary); color: var(--primary-foreground) }

.body { --gap: 0.75rem; padding: 1rem 1.25rem; border: 1px solid transparent; border-radius: calc(var(--radius) * 1.5); overflow-wrap: anywhere }
.step-current .body { border-color: var(--border); background: var(--card); box-shadow: 0 2px 12px rgb(0 0 0 / 6%) }
.step-done .body, .step-later .body { --gap: 0.25rem; padding-bottom: 0 }
.step-later .body, .step-later h2 { color: var(--muted-foreground) }

@media (width < 30rem) {
  .step { gap: 0.5rem }
  .body { padding-inline: 0.85rem }
}
