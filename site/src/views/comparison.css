span, mark { white-space: pre-wrap; }
mark { margin: 0 -0.3rem; padding: 0.1rem 0.3rem; border-radius: 4px; color: var(--caution); background: #ffc46b1f; }
