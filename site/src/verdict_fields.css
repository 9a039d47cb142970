.verdicts { display: grid; grid-template-columns: 1fr 1fr; gap: .75rem }
.pass { --tone: var(--confirmed) }
.miss { --tone: var(--destructive) }

.verdicts label {
  display: flex;
  align-items: center;
  width: auto;
  padding: .85rem 1rem;
  border: 2px solid var(--border);
  border-radius: var(--radius);
  font-weight: 600;
  cursor: pointer;
}

.verdicts label:has(:checked) { border-color: var(--tone); background: color-mix(in srgb, var(--tone) 10%, transparent) }
.verdicts :global(svg) { margin-inline-start: auto; color: var(--tone) }
