.pallet { display: block; width: 100%; height: auto }

.box { fill: var(--band); transition: opacity 0.3s, fill 0.3s }
.box.gone { opacity: 0.16 }
.deck { fill: light-dark(#8a6a45, #b08c5f); fill-rule: evenodd; transition: opacity 0.3s }

.unused .box { opacity: 0 }
.unused .deck { opacity: 0.18 }
