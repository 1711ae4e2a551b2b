.chalk {
  position: relative;
  grid-area: 1 / 1;
  pointer-events: none;
}

/* The ring is 24 of the street's 960 pixels wide, so it takes in the picks that go to its mark. */
.mark {
  position: absolute;
  width: 2.5%;
  aspect-ratio: 1;
  translate: -50% -50%;
  border: 1.5px solid #fff;
  border-radius: 50%;
  box-shadow: 0 0 0 1px rgb(10 12 24 / 0.5);
}

/* The tag hangs clear of the middle of a moth that's on the mark. */
.mark > span {
  position: absolute;
  top: 135%;
  left: 50%;
  display: flex;
  translate: -50% 0;
  transform-origin: top;
  overflow: hidden;
  border-radius: 8px;
  font-size: 12px;
  line-height: 16px;
  white-space: nowrap;
}

.mark > .above {
  top: auto;
  bottom: 135%;
  transform-origin: bottom;
}

.mark b {
  padding-inline: 5px;
  background: #fff;
  color: #10121f;
}

.mark small {
  padding-inline: 4px 5px;
  background: rgb(14 16 30 / 0.86);
  color: #fff;
  font-size: inherit;
  line-height: inherit;
}
