.owner-sheet { --gap: 1.5rem }
.owner-sheet section { --gap: 0.75rem }
