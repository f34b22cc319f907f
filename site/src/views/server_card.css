.server {
  display: grid;
  grid-template-columns: minmax(0, 1fr);
  gap: 0.5rem;
  padding: 0.75rem;
  border: 1px solid var(--border);
  border-radius: var(--radius);
  background: var(--card);
  --code-min-height: 5rem;
  --code-max-height: 22rem;
}

header {
  display: grid;
  grid-template-columns: auto minmax(0, 2fr) minmax(0, 3fr) auto;
  align-items: center;
  gap: 0.35rem;
}

header::before {
  content: "";
  width: 0.7rem;
  height: 0.7rem;
  margin-left: 0.25rem;
  border-radius: 50%;
  background: var(--hue);
}

.name {
  min-width: 0;
  font-weight: 600;
}

header :global(select) {
  min-width: 0;
  text-overflow: ellipsis;
}

.name:not(:hover, :focus, :placeholder-shown) {
  border-color: transparent;
  box-shadow: none;
  background: none;
}

.problems {
  display: grid;
  gap: 0.25rem;
  margin: 0;
  padding: 0;
  color: var(--lost);
  font-size: 0.875rem;
}

.problems li {
  display: flex;
  gap: 0.4rem;
  overflow-wrap: anywhere;
}

.problems :global(svg) {
  flex: none;
  margin-top: 0.15rem;
}
