.joining {
  display: grid;
  grid-template-columns: minmax(0, 1fr);
  gap: 0.4rem;
  padding: 0.6rem 0.85rem;
  border-radius: 8px;
  background: color-mix(in srgb, var(--primary) 7%, transparent);
  font-size: 0.875rem;
  overflow-wrap: anywhere;
}

button {
  justify-self: start;
}

.once {
  display: flex;
  flex-wrap: wrap;
  align-items: center;
  gap: 0.2rem 0.75rem;
}

label {
  font-weight: 600;
}

small {
  color: var(--muted-foreground);
  font-size: 0.8rem;
}
