.survey-fields { display: flex; flex-wrap: wrap; align-items: end; gap: 0.75rem }
.survey-fields label { flex: 1 1 8rem; min-width: 0 }
.survey-fields label:first-child { flex: 2 1 16rem }

.cell { width: 100%; min-width: 6rem; text-align: end; font-variant-numeric: tabular-nums }
/* In a narrow column, the count goes under its field. */
.households { display: flex; flex-wrap: wrap; align-items: center; justify-content: end; gap: 0 0.5rem }
.households .cell { flex: 1 1 0 }
.count { min-height: 1lh; white-space: nowrap; font-variant-numeric: tabular-nums }
.derived { color: var(--muted-foreground); font-style: italic }
.assumed { min-width: 11rem; border-style: dashed; border-color: var(--plum); text-overflow: ellipsis }
.assumed::placeholder { color: var(--plum); font-style: italic; opacity: 1 }
.at-fault { border-color: var(--coral); background: color-mix(in srgb, var(--coral) 8%, var(--sheet)) }
