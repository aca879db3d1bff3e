.answer { display: flex; align-items: center; gap: 0.25rem; margin-top: 0.15rem }
.meetings + .meetings { margin-top: -0.6rem }
.actions { margin-top: auto }
