.buttons { display: flex; gap: 0.4rem; position: sticky; bottom: 0; padding: 0.5rem 0 0.8rem; background: var(--card); }
.buttons button { min-height: 2.6rem; }
.buttons .primary { flex: 1; font-weight: 700; }
