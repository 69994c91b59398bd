dl { display: flex; gap: 1.5rem; margin: 0 }
dt { color: #b9c8e6; font-size: 0.7rem; letter-spacing: 0.14em; text-transform: uppercase }
dd { display: flex; gap: 4px; align-items: center; height: 1.6rem; margin: 0; font-size: 1.15rem }

#depth { min-width: 4.2rem; font-variant-numeric: tabular-nums }

.pip {
  width: 11px;
  height: 11px;
  border: 1px solid var(--gold);
  border-radius: 50%;
  opacity: 0.6;
  transition: background 0.4s, box-shadow 0.4s;
}

.lit { opacity: 1; background: var(--gold); box-shadow: 0 0 10px var(--gold) }

@media (max-width: 960px) {
  dl { gap: 0.5rem }
  dt { font-size: 0.6rem; letter-spacing: 0.06em }
  dd { gap: 1px; height: 1.2rem; font-size: 0.85rem }
  #depth { min-width: 3.2rem }
  .pip { width: 8px; height: 8px }
}
