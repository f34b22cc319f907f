.ruler {
  display: grid;
  grid-template-columns: 2.9rem minmax(0, 1fr);
  align-items: center;
  padding-right: 1rem;
  color: var(--muted-foreground);
  font-size: 0.7rem;
}

.ruler > span {
  font-weight: 600;
}

/* Each label has no width of its own, so that it's centered on its time. */
.scale {
  display: flex;
  justify-content: space-between;
  font-variant-numeric: tabular-nums;
}

.scale span {
  display: flex;
  justify-content: center;
  width: 0;
}

.ticks {
  display: block;
  width: 100%;
  height: 0.9rem;
  overflow: visible;
  stroke: var(--hue);
  stroke-width: 3px;
}

.ticks path {
  vector-effect: non-scaling-stroke;
}

.days {
  display: flex;
}

.days span {
  flex-basis: 0;
  overflow: hidden;
  background: var(--muted);
  text-align: center;
  text-overflow: ellipsis;
  white-space: nowrap;
}

.days span + span {
  box-shadow: inset 1px 0 var(--foreground);
}

.days .crossed {
  color: var(--foreground);
  background: color-mix(in srgb, var(--hue) 22%, transparent);
}
