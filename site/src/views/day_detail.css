section {
  display: grid;
  grid-template-columns: minmax(0, 1fr);
  gap: 0.75rem;
  padding-top: 0.85rem;
  border-top: 1px solid var(--border);
}

h3 {
  font-size: 1rem;
}

.lanes {
  display: grid;
  grid-template-columns: minmax(0, 1fr) minmax(0, 3fr);
  align-items: center;
  gap: 4px 1rem;
  padding-right: 1rem;
  color: var(--muted-foreground);
  font-size: 0.7rem;
}

.lanes code {
  overflow: hidden;
  color: var(--foreground);
  font-size: 0.75rem;
  text-overflow: ellipsis;
  white-space: nowrap;
}

.lane {
  display: grid;
  background: var(--muted);
}

.lane > :global(svg) {
  grid-area: 1 / 1;
}

.lane :global(.ticks-gained) { --hue: var(--gained); }
.lane :global(.ticks-lost) { --hue: var(--lost); }

code {
  overflow-wrap: anywhere;
}

@media (width < 36rem) {
  .lanes {
    grid-template-columns: minmax(0, 1fr);
    padding-inline: 0.9rem;
  }
}
