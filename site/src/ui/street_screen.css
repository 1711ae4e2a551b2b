.street-screen {
  display: grid;
  grid-template-columns: minmax(0, 1fr) 330px;
  gap: 16px;
}

.scenery {
  display: grid;
  gap: 12px;
  align-content: start;
}

/*
In one column, the street and its tray share the height that the rest of dusk leaves. These heights
were measured on a touch screen, where the buttons are tallest, and way_forward.tests fails if they
stop being enough.
*/
@media (width <= 900px) {
  .street-screen {
    grid-template-columns: minmax(0, 1fr);
    gap: 10px;
  }

  .scenery {
    --masthead: 110px;
    --instruction: 85px; /* This takes in its heading, and the gap above the panel. */
    --loupe: 95px;
    --buttons: 110px; /* These are two rows, with the marks' above Undo's. */
    --room: calc(100dvh - var(--masthead) - var(--instruction) - var(--loupe) - var(--buttons));

    /* The street gets no narrower than on a phone, so under 800 pixels the loupe may be hidden. */
    --phone-street: 370px;

    gap: 8px;
  }
}

/* The street and two rows of tray are together up to 30 pixels taller than they're wide. */
@media (width < 600px) and (height >= 600px) {
  .scenery {
    justify-self: center;
    width: min(100%, max(var(--phone-street), var(--room) - 30px));
  }
}

/* One row of tray takes up to 100 pixels, and the street is 1.6 times as wide as it's tall. */
@media (600px <= width <= 900px) and (height >= 600px) {
  .scenery > :global(.stage) {
    justify-self: center;
    width: min(100%, max(var(--phone-street), (var(--room) - 100px) * 1.6));
  }
}
