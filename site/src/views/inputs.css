input { width: 100%; min-width: 0; }

.day-picker { display: grid; grid-template-columns: 3.4rem repeat(7, 1fr); gap: 0.25rem; align-items: center; }
.day-picker span { font-weight: 500; }
.day-picker button {
  padding: 0.4rem 0; border: 1px dashed var(--input); border-radius: var(--radius);
  text-align: center; font-size: 0.85rem; color: var(--muted-foreground); text-decoration: line-through;
}
.day-picker button[aria-pressed=true] {
  border: 1px solid transparent; background: color-mix(in srgb, var(--primary-text) 14%, transparent);
  font-weight: 600; color: var(--primary-text); text-decoration: none;
}
