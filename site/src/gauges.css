dl { display: flex; gap: 1.5rem; margin: 0 }
dt { color: var(--mist); font-size: 0.7rem; letter-spacing: 0.14em; text-transform: uppercase }
dd { display: flex; gap: 4px; align-items: center; height: 1.6rem; margin: 0; font-size: 1.15rem }

#depth, .depth { min-width: 4.2rem; font-variant-numeric: tabular-nums }

.pip {
  width: 11px;
  height: 11px;
  border: 1px solid var(--catch);
  border-radius: 50%;
  opacity: 0.6;
  transition: background 0.4s, box-shadow 0.4s;
}

.lit { opacity: 1; background: var(--catch); box-shadow: 0 0 10px var(--catch) }

@variant no-room-for-large-gauges {
  dl { gap: 0.5rem }
  dt { font-size: 0.6rem; letter-spacing: 0.06em }
  dd { gap: 1px; height: 1.2rem; font-size: 0.85rem }
  #depth, .depth { min-width: 3.2rem }
  .pip { width: 8px; height: 8px }
}

.rival {
  --catch: var(--pale);

  position: absolute;
  inset: 5.5rem 1.25rem auto auto;
  display: grid;
  gap: 0.6rem;
  width: 14rem;
  padding: 0.75rem 1rem;
  border: 1px solid color-mix(in srgb, var(--pale) 30%, transparent);
  border-radius: 14px;
  background: #050b1cb0;
  color: var(--pale);
}

.rival dl { flex-wrap: wrap; gap: 0.25rem 0.5rem; justify-content: space-between }
.rival dt { white-space: nowrap }
.rival button { background: #d6deff22; color: inherit }
.rival button:hover { background: #d6deff3a }

/* Where a card would cover the octopus, the rival has a strip under the header. */
@variant no-room-for-cards {
  .rival {
    position: static;
    display: flex;
    justify-content: center;
    align-items: center;
    gap: 3vw;
    width: auto;
    padding: 0.2rem 0.4rem;
    border-width: 1px 0;
    border-radius: 0;
  }

  .rival dl { flex-wrap: nowrap; gap: 2vw }
}

@variant sideways-phone {
  .rival { top: 3.75rem; gap: 0.3rem; width: 11rem; padding: 0.5rem }
  .rival dt { font-size: 0.6rem; letter-spacing: 0.06em }
  .rival dd { height: 1.2rem; font-size: 0.85rem }
}

/* These fit the header, which app.css makes lower at the same size. */
@variant short-or-slim-phone {
  dt { line-height: 1 }
  dd { height: 1.1rem }
  .rival { gap: 2vw; padding-block: 0 }
  .rival button { padding-inline: 0.5rem; font-size: 0.8rem }
}
