/* Every size of window at which the styles change. A sheet uses one by its name, as in
   `@variant narrow { … }`, and has no @media rule of its own for a size.

   A number means the same wherever it is in this file, so change all of its uses together, and the
   number one pixel above it too.

     359       the widest slim phone
     540, 541  the widest upright phone
     620, 621  the widest window whose header is always above the canvas
     900       the widest window that has no room for cards
     520, 521  the tallest phone on its side
     639       the tallest very short phone
     699       the tallest short phone

   small_phones.tests and app.tests try windows on both sides of several of them. */

/* The lesson and the rival's gauge are cards over the canvas, unless those would cover the
   octopus. Then they're strips above and below it. */
@custom-variant no-room-for-cards {
  @media (max-width: 900px) and (min-height: 521px), (max-width: 540px) { @slot; }
}

/* A phone on its side has no height for strips, so it has smaller cards and keys. */
@custom-variant sideways-phone {
  @media (max-height: 520px) and (min-width: 541px) { @slot; }
}

/* There's no room to lay the header over the canvas, or for the logbook's margins. */
@custom-variant narrow {
  @media (max-width: 620px) { @slot; }
}

/* The part of no-room-for-cards that isn't narrow. */
@custom-variant tablet {
  @media (621px <= width <= 900px) and (min-height: 521px) { @slot; }
}

/* The halves of the keyboard don't fit beside the field. */
@custom-variant no-room-beside-field {
  @media (max-width: 760px) and (orientation: portrait), (max-width: 540px) { @slot; }
}

/* An upright phone has to keep 140 pixels of canyon. As it gets smaller, the keys, the header and
   then the lesson give up room. */
@custom-variant short-phone {
  @media (max-width: 540px) and (max-height: 699px) { @slot; }
}

@custom-variant slim-phone {
  @media (max-width: 359px) { @slot; }
}

@custom-variant short-or-slim-phone {
  @media (max-width: 540px) and (max-height: 699px), (max-width: 359px) { @slot; }
}

@custom-variant very-short-or-slim-phone {
  @media (max-width: 540px) and (max-height: 639px), (max-width: 359px) { @slot; }
}

/* Each of these is for one part, and can change by itself. */
@custom-variant no-room-for-large-gauges {
  @media (max-width: 960px) { @slot; }
}

@custom-variant no-room-beside-picture {
  @media (max-width: 860px) and (orientation: portrait) { @slot; }
}

@custom-variant no-room-for-two-offers {
  @media (max-width: 420px) { @slot; }
}
