span { color: var(--fin); font-weight: 700; text-transform: uppercase }
