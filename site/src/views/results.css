section,
.jobs {
  display: grid;
  grid-template-columns: minmax(0, 1fr);
  gap: 0.85rem;
}

header,
.totals {
  display: flex;
  flex-wrap: wrap;
  align-items: center;
  gap: 0.25rem 1rem;
}

header {
  min-height: 2rem;
}

h2 {
  margin-right: auto;
  font-size: 1.05rem;
}

.totals {
  margin: 0;
  padding: 0;
  list-style: none;
  font-size: 0.875rem;
  font-weight: 600;
}

.totals li {
  margin: 0;
  color: var(--tone);
}

.totals li::before {
  content: "";
  display: inline-block;
  width: 0.55rem;
  height: 0.55rem;
  margin-right: 0.35rem;
  border-radius: 2px;
  background: currentColor;
}

.filter {
  display: flex;
  flex-wrap: wrap;
  align-items: center;
  gap: 0.2rem 0.75rem;
  margin-bottom: 0.85rem;
}

.filter small {
  color: var(--muted-foreground);
  font-size: 0.8rem;
}

.unconverted {
  margin: 0 0 0.85rem;
  padding: 0.75rem 1rem 0.75rem 2.1rem;
  border: 1px solid color-mix(in srgb, var(--drift) 35%, transparent);
  border-radius: var(--radius);
  background: color-mix(in srgb, var(--drift) 7%, var(--card));
  font-size: 0.875rem;
  overflow-wrap: anywhere;
}

label {
  width: fit-content;
}

section :global([role="tabpanel"]) {
  margin: 0;
  padding: 0;
}
