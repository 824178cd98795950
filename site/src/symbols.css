stop { stop-color: var(--gas) }

.building { fill: #38332d }
.windows { fill: #ffe9b0 }
