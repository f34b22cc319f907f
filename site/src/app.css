.masthead,
main {
  padding: 1.25rem max(1.5rem, 50vw - 46rem);
}

.masthead {
  display: flex;
  flex-wrap: wrap;
  align-items: end;
  gap: 0.75rem 1.25rem;
  color-scheme: dark;
  color: #fff;
  background: linear-gradient(100deg, var(--night) 35%, #31337c 75%, #6a4283);
}

hgroup {
  flex: 1 1 22rem;
}

h1 {
  display: flex;
  align-items: center;
  gap: 0.6rem;
  font-size: 1.55rem;
}

h1 :global(svg) {
  flex: none;
  color: #ffc978;
}

hgroup p {
  margin-top: 0.25rem;
  color: #c6caee;
}

.masthead label {
  min-width: 0;
}

.year {
  display: grid;
  gap: 0.375rem;
  font-size: 0.875rem;
  font-weight: 500;
}

.year div {
  display: flex;
  align-items: center;
  gap: 0.6rem;
}

output {
  font-size: 1.15rem;
  font-weight: 600;
  font-variant-numeric: tabular-nums;
}

main {
  display: grid;
  grid-template-columns: minmax(0, 2fr) minmax(0, 3fr);
  align-items: start;
  gap: 2rem;
  padding-bottom: 4rem;
}

section {
  display: grid;
  grid-template-columns: minmax(0, 1fr);
  gap: 0.85rem;
  outline: none;
}

section > header {
  display: flex;
  align-items: center;
  gap: 0.25rem;
  min-height: 2rem;
}

h2 {
  margin-right: auto;
  font-size: 1.05rem;
}

.add {
  border: 1px dashed var(--input);
  background: none;
  box-shadow: none;
}

.muted {
  font-size: 0.85rem;
}

/* The servers stay in sight beside a long list of results. */
@media screen and (width >= 62rem) {
  .servers {
    position: sticky;
    top: 1rem;
    max-height: calc(100dvh - 2rem);
    margin: -4px;
    padding: 4px;
    overflow-y: auto;
  }
}

@media (width < 62rem) {
  main {
    grid-template-columns: minmax(0, 1fr);
  }
}

@media (width < 36rem) {
  .masthead,
  main {
    padding-inline: 0.85rem;
  }

  .masthead label {
    flex: 1;
  }

  .masthead :global(select) {
    width: 100%;
    text-overflow: ellipsis;
  }

  h1 {
    font-size: 1.25rem;
  }
}
