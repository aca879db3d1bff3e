.choice { display: grid; min-width: 0; padding-block: 0.3rem; white-space: normal; overflow-wrap: anywhere }
.swap :global([role=listbox]) { max-height: min(24rem, 38dvh); overflow-y: auto }
