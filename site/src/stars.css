.stars { display: flex }
.stars span:not(.earned) { opacity: 0.35 }
.earned :global(svg) { fill: var(--yolk) }
