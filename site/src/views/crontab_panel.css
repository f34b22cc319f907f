.cautions {
  margin-bottom: 0.85rem;
  padding: 0.75rem 1rem;
  border: 1px solid color-mix(in srgb, var(--drift) 35%, transparent);
  border-radius: var(--radius);
  background: color-mix(in srgb, var(--drift) 7%, var(--card));
  font-size: 0.875rem;
  overflow-wrap: anywhere;
}

h3 {
  color: var(--drift);
  font-size: inherit;
}

ul {
  margin: 0.25rem 0 0;
  padding-left: 1.1rem;
}

label {
  width: fit-content;
  margin-bottom: 0.85rem;
}
