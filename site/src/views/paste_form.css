form { display: grid; grid-template-columns: minmax(0, 1fr); gap: 1rem; max-width: none }
p { margin: 0; font-size: 0.9rem }

.finish { display: flex; flex-wrap: wrap; align-items: end; gap: 0.75rem }
.finish label { flex: 0 1 14rem }
.objection { flex: 1 1 14rem; padding-bottom: 0.4rem; color: var(--muted-foreground); text-align: end }
