.pallet { display: block; width: 100%; height: auto }

.load, .space { fill: var(--band) }
.space { fill-opacity: 0.16 }
.deck { fill: light-dark(#8a6a45, #b08c5f); fill-rule: evenodd }

.unused .space { fill-opacity: 0 }
.unused .deck { fill-opacity: 0.18 }
