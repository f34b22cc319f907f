.job {
  display: grid;
  grid-template-columns: minmax(0, 1fr);
  gap: 0.85rem;
  padding: 1rem 1.1rem;
  border: 1px solid var(--border);
  border-radius: var(--radius);
  background: var(--card);
}

header {
  display: flex;
  align-items: start;
  gap: 0.5rem;
}

header > div {
  flex: 1;
}

h3 {
  font-size: 1rem;
  white-space: pre-wrap;
  overflow-wrap: anywhere;
}

.origin {
  color: var(--muted-foreground);
  font-size: 0.8rem;
  overflow-wrap: anywhere;
}

.origin::before {
  content: "";
  display: inline-block;
  width: 0.55rem;
  height: 0.55rem;
  margin-right: 0.4rem;
  border-radius: 50%;
  background: var(--hue);
}

.verdict {
  display: flex;
  flex: none;
  align-items: center;
  gap: 0.35rem;
  padding: 0.2rem 0.7rem;
  border-radius: 1rem;
  color: var(--tone);
  background: color-mix(in srgb, var(--tone) 11%, transparent);
  font-size: 0.85rem;
  font-weight: 600;
}

.cautions {
  display: grid;
  gap: 0.3rem;
  margin: 0;
  padding: 0.6rem 0.85rem;
  border-radius: 8px;
  background: color-mix(in srgb, var(--drift) 9%, transparent);
  color: var(--drift);
  font-size: 0.875rem;
  overflow-wrap: anywhere;
}

.cautions li {
  display: grid;
  grid-template-columns: auto minmax(0, 1fr);
  align-items: center;
  gap: 0.5rem;
  margin: 0;
}

dl {
  display: grid;
  grid-template-columns: minmax(0, 2fr) minmax(0, 3fr);
  gap: 0.75rem 1.25rem;
  margin: 0;
}

dl > div {
  display: grid;
  align-content: start;
  gap: 0.35rem;
}

.after {
  padding-left: 1.25rem;
  border-left: 1px solid var(--border);
}

dt {
  color: var(--muted-foreground);
  font-size: 0.7rem;
  font-weight: 600;
  letter-spacing: 0.05em;
  text-transform: uppercase;
}

dd {
  display: flex;
  flex-wrap: wrap;
  align-items: baseline;
  gap: 0 0.9rem;
  margin: 0;
}

dd code {
  font-size: 0.95rem;
  overflow-wrap: anywhere;
}

.before code {
  width: 100%;
}

.after code {
  color: var(--primary-text);
  font-weight: 600;
}

small {
  color: var(--muted-foreground);
  font-size: 0.8rem;
}

.flag {
  display: grid;
  grid-template-columns: minmax(0, 1fr);
  gap: 0.6rem;
  padding: 0.75rem 0.85rem;
  border-radius: 8px;
  background: color-mix(in srgb, var(--tone) 7%, transparent);
  font-size: 0.875rem;
}

.flag p b {
  color: var(--tone);
}

.fit {
  display: flex;
  flex-wrap: wrap;
  align-items: center;
  gap: 0.2rem 0.75rem;
}

.fit label {
  font-weight: 600;
}

@media (width < 36rem) {
  header {
    flex-wrap: wrap;
    justify-content: space-between;
  }

  header > div {
    flex-basis: 100%;
  }

  .verdict {
    order: 1;
  }

  header button {
    order: 2;
  }

  dl {
    grid-template-columns: minmax(0, 1fr);
  }

  .after {
    padding: 0;
    border: 0;
  }
}
