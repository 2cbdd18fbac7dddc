.held { display: inline-flex; align-items: center; gap: .5rem }
.held b { min-width: 2rem; text-align: end }
.meter { display: flex; width: clamp(6rem, 16vw, 14rem); height: 12px; print-color-adjust: exact }
[data-status=uncertain] { background: var(--uncertain) }
[data-status=protected] { background: var(--protected) }
