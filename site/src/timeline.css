.track {
  position: relative;
  display: block;
  flex: 1;
  height: 1.5rem;
  background: linear-gradient(var(--border) 0 0) center / 100% 1px no-repeat;
}

.today { position: absolute; inset-block: 0; border-left: 1px solid var(--foreground) }

/* The margins give a single year the width of a dot. */
.bar {
  position: absolute;
  top: calc(50% - 5px);
  height: 10px;
  margin-inline: -5px;
  border-radius: 5px;
  background: var(--muted-foreground);
  print-color-adjust: exact;
}

.bar[data-status=free] { background: var(--free) }
.bar[data-status=uncertain] { background: var(--uncertain) }
.bar[data-status=protected] { background: var(--protected) }
.open-start { mask-image: linear-gradient(to right, transparent, #000 30%) }
.open-end { mask-image: linear-gradient(to left, transparent, #000 30%) }
.open-start.open-end {
  mask-image: linear-gradient(to right, transparent, #000 40% 60%, transparent);
}
