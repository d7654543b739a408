.marks { display: flex; flex: 1; gap: 0.375rem }
.marks button { flex: 1; min-height: 2.75rem }
.marks [aria-pressed=true] { border-color: var(--tone); background: var(--tone); color: var(--background) }
.mark-done { --tone: var(--success) }
.mark-failed { --tone: var(--destructive) }
.mark-skipped { --tone: var(--warning) }

.boxes { display: none; gap: 1rem; margin: 0; padding: 0; list-style: none }
.boxes li { display: flex; align-items: center; gap: 0.375rem; margin: 0 }
.box { display: grid; place-items: center; width: 1.25rem; height: 1.25rem; border: 1.5px solid; line-height: 1 }

@media print {
  .boxes { display: flex }
}
