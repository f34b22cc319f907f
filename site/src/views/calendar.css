.calendar {
  display: grid;
  gap: 3px;
}

.month {
  display: grid;
  grid-template-columns: 2rem repeat(31, minmax(0, 1fr));
  align-items: center;
  gap: 3px;
  color: var(--muted-foreground);
  font-size: 0.7rem;
  text-align: center;
}

.month-name {
  font-weight: 600;
  text-align: left;
}

.day {
  display: grid;
  place-content: center;
  width: 100%;
  height: 1.3rem;
  min-height: 0;
  padding: 0;
  border-radius: 4px;
  color: var(--card);
  background: color-mix(in oklab, var(--hue, var(--primary)) var(--strength), var(--muted));
  font-size: 0.95rem;
  font-style: normal;
  font-weight: 700;
  line-height: 1;
}

.shade-0 { --strength: 0%; }
.shade-1 { --strength: 22%; }
.shade-2 { --strength: 40%; }
.shade-3 { --strength: 58%; }
.shade-4 { --strength: 76%; }

.gains { background: var(--gained); }
.loses { background: var(--lost); }

button.day:hover {
  outline: 2px solid var(--muted-foreground);
}

button.day[aria-pressed="true"] {
  outline: 2px solid var(--foreground);
  outline-offset: 1px;
}

button.day:focus-visible {
  outline: 3px solid var(--ring);
}

.legend,
.legend span {
  display: flex;
  flex-wrap: wrap;
  align-items: center;
  gap: 0.3rem;
}

.legend {
  justify-content: end;
  column-gap: 1.25rem;
  color: var(--muted-foreground);
  font-size: 0.8rem;
}

.legend .day {
  width: 1rem;
  height: 1rem;
}

/* A phone has room for twelve days across, but not for 31, so there each month is a column. */
@media (width < 36rem) {
  .calendar {
    grid-template-columns: repeat(13, minmax(0, 1fr));
  }

  .month {
    grid-template-columns: minmax(0, 1fr);
    grid-template-rows: repeat(32, 1.3rem);
    font-size: 0.6rem;
  }
}
