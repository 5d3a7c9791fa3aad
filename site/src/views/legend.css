aside { padding: 1.5rem 1.5rem 0.5rem }
h2 { margin: 0; font: 700 1.6rem/1.15 var(--font-heading) }
p { margin-block: 0.5rem 0.75rem }
ul { margin: 0; padding: 0; list-style: none }
li { display: flex; align-items: center; gap: 0.75rem; margin-top: 0.3rem; font-weight: 600 }
li::before { content: ""; flex: none; width: 2.75rem; border-top: 6px dashed var(--trial) }
li.owned::before { border-top: 4px solid var(--ink) }
