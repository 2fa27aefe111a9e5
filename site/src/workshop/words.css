section { display: grid; grid-template-columns: minmax(0, 1fr); gap: 0.6rem; padding-top: 0.9rem; border-top: 1px solid #fff2 }
label { grid-template-columns: minmax(0, 1fr); gap: 0.2rem }
small { margin-left: 0.3em; color: var(--muted-foreground); font-weight: 400 }
label:has([aria-invalid="true"]) small { color: #ff9a76 }
