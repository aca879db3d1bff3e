.welcome { display: grid; gap: 1.75rem 4rem; align-content: center; max-width: 62rem; min-height: 100dvh; margin-inline: auto; padding: 2rem 1.25rem }
h1 { font-size: clamp(2rem, 5vw, 2.75rem); line-height: 1.1; letter-spacing: -0.025em }
hgroup p { margin-top: 0.75rem; font-size: 1.1rem }
.about { --gap: 1.25rem }
figure { --gap: 0.75rem; margin: 0 }
ol { display: grid; gap: 0.4rem; margin: 0 }
li::marker { color: var(--primary-text); font-weight: 600 }
.privacy { display: flex; align-items: center; gap: 0.5rem }

@media (width >= 52rem) {
  .welcome { grid-template-columns: minmax(0, 1fr) 22rem }
  .form { grid-area: 1 / 2 / span 2; align-self: center }
}
