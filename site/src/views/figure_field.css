.figure-field { width: 5.75rem; margin-inline-start: auto; text-align: end; }
input { width: 100%; min-width: 0; font-variant-numeric: tabular-nums; text-align: end; }
.changed input { border-color: var(--primary-text); background: var(--selected); font-weight: 700; }
.figure-field:has(.refusal) input { border-color: var(--destructive); }

/* A line is kept for the original, so that nothing moves under the pointer as a field is left. */
.notes { min-height: 1.1rem; white-space: normal; }
small { display: block; font-size: .75rem; line-height: 1.1rem; }
.original { color: var(--muted-foreground); }

/* The tables' rows are cards here, with room for the original at the field's side. */
@media (width <= 48rem) {
  .figure-field { display: flex; flex-wrap: wrap; align-items: center; gap: 0 .5rem; width: auto; margin: 0; text-align: start; }
  input { width: 5.5rem; }
  .notes { flex: 1 1 5rem; }
  .notes:has(.refusal) { flex-basis: 10rem; }
}
