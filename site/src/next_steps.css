div { display: grid; grid-template-columns: 1fr 1fr; gap: 0.5rem }
.whole-row { grid-column: 1 / 3 }

/* Two buttons mustn't be wider than the phone, where they'd push the notice off its edge. */
@variant slim-phone {
  button { padding-inline: 0.25rem; font-size: 0.875rem }
}

aside {
  display: grid;
  gap: 0.5rem;
  padding: 0.75rem;
  border: 1px solid color-mix(in srgb, var(--coral) 50%, transparent);
  border-radius: 14px;
  scroll-margin: 0.5rem;
}

p { margin: 0 }

/* A long link scrolls in its field, so that Dismiss stays on the screen. */
textarea {
  width: 100%;
  min-width: 0;
  min-height: 0;
  max-height: 40dvh;
  field-sizing: content;
  word-break: break-all;
  resize: none;
}
