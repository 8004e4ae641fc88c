.backdrop { position: absolute; inset: 0; width: 100%; height: 100% }
.far { fill: var(--andes) }
.near { fill: var(--hills) }
.strata { fill: var(--sand); fill-opacity: .38 }
