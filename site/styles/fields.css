/* The number fields, for the curve and for the factory. */

.number-field { min-width: 0 }

.panel .number-field {
  gap: 0.15rem;
  color: var(--muted-foreground);
  font-size: 0.8rem;
  font-weight: 400;
}

.number-field input {
  width: 100%;
  min-width: 0;
  color: var(--foreground);
  font-variant-numeric: tabular-nums;
}

.factory-fields {
  display: grid;
  grid-template-columns: repeat(auto-fill, minmax(9.5rem, 1fr));
  gap: 0.75rem;
}

.heat-field { display: flex; flex-wrap: wrap; align-items: end; gap: 0.25rem 0.75rem }
.heat-field .number-field { flex: 1 1 9.5rem }
.heat-field button { flex: 1 1 9.5rem }
.factory-fields .heat-field { grid-column: 1 / -1 }

.temperatures-dialog [role=status] { min-height: 2lh; margin: 0 }

.number-field .input > span { white-space: nowrap }

.causes { display: flex; flex-wrap: wrap; gap: 0.75rem 1.25rem }

.cause {
  display: flex;
  flex: 1 1 9.5rem;
  gap: 0.4rem;
  min-width: 0;
  margin: 0;
  padding: 0;
  border: 0;
}

.cause.early { flex: 3 1 15rem }
.cause.wear_out { flex: 2 1 11.5rem }

.cause legend {
  width: 100%;
  margin-bottom: 0.4rem;
  padding: 0 0 0.3rem;
  border-bottom: 3px solid var(--tone);
}

.cause legend label { font-weight: 600; white-space: nowrap }
.cause:disabled legend { border-color: var(--border) }
.cause .number-field { flex: 1 }
