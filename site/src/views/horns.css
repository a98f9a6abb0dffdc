/* Each layout, at the end of this sheet, sets the number of columns and how large a horn may be. */
.horns { display: grid; grid-template-columns: repeat(var(--horn-columns), minmax(0, 1fr)); gap: 6px }
.horns.two { flex: 2; grid-template-rows: 1fr auto }

/* The four buttons go under two horns, or in the empty place beside the third. Their row's height,
   with its gap, is what the horns give up in a window that might only just hold the whole game. */
.horns { --buttons-row: calc(1.75rem + 6px) }
.moves { display: flex; gap: 4px }
.moves button { flex: auto; height: 1.75rem; min-height: 0; padding-inline: 0; font-size: 0.75rem }
.two .moves { grid-column: 1 / -1 }
.three .moves { flex-direction: column; justify-content: center }
.three .moves button { max-height: 2.25rem; font-size: 0.85rem }

.horn {
  position: relative;
  display: block;
  padding: 0;
  border: 2px solid var(--edge);
  border-radius: 16px;
  background: radial-gradient(circle at 50% 42%, #3a3f75, var(--panel) 75%);
  transition: border-color 0.15s, box-shadow 0.15s;
}

.horn:hover { border-color: #8189cf }
.horn[aria-pressed="true"] { border-color: var(--gold); box-shadow: 0 0 18px -4px var(--gold) }
.horn canvas { max-width: var(--horn-width); margin: auto; filter: drop-shadow(0 6px 5px #0b0c1c) }

.letter {
  position: absolute;
  inset: 6px auto auto 10px;
  font: italic 700 1.15rem var(--font-heading);
  color: var(--soft-text);
}

[aria-pressed="true"] .letter { color: var(--gold) }

.judged[aria-pressed="true"] { border-color: var(--bad); box-shadow: none }
.judged.fitting { border-color: var(--good); box-shadow: 0 0 18px -4px var(--good) }

small {
  position: absolute;
  inset: auto 0 0;
  padding: 3px 4px;
  border-radius: 0 0 14px 14px;
  background: #14172bcc;
  font-size: 0.75rem;
  line-height: 1.2;
  text-align: center;
  color: var(--caption);
}

/* A phone and a tablet both have the horns under the scenes, with no room to lay words over them. */
@media (width <= 52rem) {
  small { position: static; display: block; font-size: 0.65rem }
}

/* Every window gets just one of the three layouts below. */

/* A wide window, where the horns are beside the scenes. */
@media (width > 52rem) {
  .horns { --horn-columns: 2; --horn-width: 25dvh }
  .horns:not(.six) { gap: 10px }
  .horns.two { --horn-width: none }
  .horn { padding-bottom: 16px }
  .six .horn { padding: clamp(0px, 10dvh - 64px, 16px) 0 clamp(22px, 10dvh - 44px, 34px) }

  /* An upright one has more room below than across, so it keeps to two columns. */
  @media (orientation: landscape) {
    .horns.six { --horn-columns: 3 }
  }
}

/* An upright tablet, where up to four horns are in one row, over the buttons. */
@media (44rem <= width <= 52rem) and (orientation: portrait) {
  .horns { --horn-columns: 4; --horn-width: 15rem }
  .horns.two { --horn-columns: 2 }
  .horns.three { --horn-columns: 3 }
  .horns.six { --horn-columns: 3; --horn-width: max(8rem, 16dvh) }
  .three .moves { grid-column: 1 / -1; flex-direction: row }

  /* A shorter one scrolls anyway, and a taller one has room for the buttons. */
  @media (46rem <= height < 62rem) {
    .horns:is(.two, .three) { --horn-width: calc(min(100%, 15rem) - var(--buttons-row)) }
  }
}

/* A phone, either way up, or any other narrow window. */
@media (width < 44rem), (width <= 52rem) and (orientation: landscape) {
  .horns { --horn-columns: 2; --horn-width: max(8rem, 16dvh) }
  .horns.two { --horn-width: none }
  .horns.six { --horn-columns: 3 }

  /* A shorter one scrolls anyway, and a taller one has room for the buttons. */
  @media (46rem <= height < 72rem) {
    .horns.two { --horn-width: calc(100% - var(--buttons-row)) }
  }
}
