.horns { display: grid; grid-template-columns: repeat(2, minmax(0, 1fr)); gap: 10px }
.horns.six { grid-template-columns: repeat(3, minmax(0, 1fr)); gap: 6px }
.horns.two { flex: 2; grid-template-rows: 1fr auto }

/* The four buttons go under two horns, or in the empty place beside the third. */
.moves { display: flex; gap: 4px }
.moves button { flex: auto; height: 1.75rem; min-height: 0; padding-inline: 0; font-size: 0.75rem }
.two .moves { grid-column: 1 / -1 }
.three .moves { flex-direction: column; justify-content: center }
.three .moves button { max-height: 2.25rem; font-size: 0.85rem }

.horn {
  position: relative;
  display: block;
  padding: 0 0 16px;
  border: 2px solid var(--edge);
  border-radius: 16px;
  background: radial-gradient(circle at 50% 42%, #3a3f75, var(--panel) 75%);
  transition: border-color 0.15s, box-shadow 0.15s;
}

.six .horn { padding: clamp(0px, 10dvh - 64px, 16px) 0 clamp(22px, 10dvh - 44px, 34px) }
.horn:hover { border-color: #8189cf }
.horn[aria-pressed="true"] { border-color: var(--gold); box-shadow: 0 0 18px -4px var(--gold) }
.horn canvas { max-width: 25dvh; margin: auto; filter: drop-shadow(0 6px 5px #0b0c1c) }
.two .horn canvas { max-width: none }

.letter {
  position: absolute;
  inset: 6px auto auto 10px;
  font: italic 700 1.15rem var(--font-heading);
  color: #b9bff2;
}

[aria-pressed="true"] .letter { color: var(--gold) }

.judged[aria-pressed="true"] { border-color: var(--bad); box-shadow: none }
.judged.fitting { border-color: var(--good); box-shadow: 0 0 18px -4px var(--good) }

small {
  position: absolute;
  inset: auto 0 0;
  padding: 3px 4px;
  border-radius: 0 0 14px 14px;
  background: #14172bcc;
  font-size: 0.75rem;
  line-height: 1.2;
  text-align: center;
  color: #dfe2ff;
}

/* Beside the scenes in a tall window, there's more room below than across. */
@media (width > 52rem) and (orientation: portrait) {
  .horns.six { grid-template-columns: repeat(2, minmax(0, 1fr)) }
}

@media (max-width: 52rem) {
  .horns { gap: 6px }
  .horn, .six .horn { padding: 0 }
  .horn canvas { max-width: max(8rem, 16dvh) }
  small { position: static; display: block; font-size: 0.65rem }
}

/* Under one row of horns, the buttons take their height from the horns, in a window that might only
   just hold the whole game. A shorter one scrolls anyway, and a taller one has room. */
@media (width <= 52rem) and (46rem <= height < 72rem) {
  .horns { --given-up: calc(1.75rem + 6px) }
  .two .horn canvas { max-width: calc(100% - var(--given-up)) }
}

@media (44rem <= width <= 52rem) and (orientation: portrait) {
  .horns { grid-template-columns: repeat(4, minmax(0, 1fr)) }
  .horns.two { grid-template-columns: repeat(2, minmax(0, 1fr)) }
  .horns.three { grid-template-columns: repeat(3, minmax(0, 1fr)) }
  .three .moves { grid-column: 1 / -1; flex-direction: row }
  .horns:not(.six) .horn canvas { max-width: 15rem }

  @media (height < 62rem) {
    .horns:is(.two, .three) .horn canvas { max-width: calc(min(100%, 15rem) - var(--given-up, 0px)) }
  }
}
