.helm {
  --key-gap: 4px;
  --key-width: clamp(1.5rem, (100vw - 30rem) / 10, 2.4rem);
  --key-height: 2.2rem;
  --field-height: 3.1rem;

  display: grid;
  grid-template-columns: auto minmax(0, 30rem) auto;
  gap: 0.5rem clamp(1rem, 3vw, 2.5rem);
  justify-content: center;
  align-items: center;
  padding: 0.75rem 1rem;
  border-top: 1px solid #1a2a4e;
}

/* The keys narrow to leave the middle room, and after that its tools wrap. */
.middle { display: grid; grid-template-columns: minmax(0, 1fr); gap: 0.5rem }

.tools {
  display: flex;
  flex-wrap: wrap;
  gap: 0;
  justify-content: space-between;
  align-items: center;
  container-type: inline-size;
}

.tools button:not(.icon) { padding-inline: 0.4rem }

/* A second row would take room from the canyon. So the tools lose their icons first, and then Take
   back has its icon in place of its words. These widths allow for a touch screen's larger text. */
@container (width < 28.5rem) {
  .tools button:not(.icon) :global(svg) { display: none }
}

@container (width < 23rem) {
  .tools button.take-back { aspect-ratio: 1 }
  .tools button.take-back :global(svg) { display: block }
  .take-back span { display: none }
}

@container (width < 20.25rem) {
  .tools button:not(.icon) { padding-inline: 0.15rem; font-size: 0.875rem }
}

p { margin: 0; min-height: 1.5em; text-align: center; color: var(--mist) }
.on-target { color: var(--gold); font-weight: 600 }
.refused { color: var(--coral) }

/* The halves join, under the field. */
@variant no-room-beside-field {
  .helm {
    --key-width: min(3rem, (100vw - 58px) / 10);
    --key-height: 2.6rem;

    grid-template-columns: 1fr 1fr;
    gap: 0.25rem 10px;
    padding: 0.5rem 8px 0.75rem;
  }

  .middle { grid-area: 1 / 1 / 2 / 3; gap: 0.3rem }
  p { font-size: 0.85rem }
}

@variant sideways-phone {
  .helm {
    --key-width: clamp(1.35rem, (100vw - 22.5rem) / 10, 1.7rem);
    --key-height: 2rem;

    column-gap: 0.5rem;
    padding: 0.25rem 0.5rem;
  }

  .middle { gap: 0.2rem }
  p { font-size: 0.8rem }
}

@variant short-phone {
  .helm {
    --key-gap: 3px;
    --key-height: 2.2rem;
    --field-height: 2.75rem;

    row-gap: 2px;
    padding-block: 4px;
    line-height: 1.1;
  }

  .middle { gap: 2px }
  p { min-height: 0; font-size: 0.8rem }
}
