h2:focus { outline: none }

/* The two panels share their rows, so that the totals are level if only one heading wraps. */
.families { display: grid; grid-template: auto auto 1fr / 1fr 1fr; gap: 8px 10px; flex: 2 }
.families.brief { flex: none }
.families .panel { display: grid; grid-row: span 3; grid-template: subgrid / 1fr; align-items: start; padding: 16px }
.total { color: var(--soft-text) }
.total strong { font: 700 3rem/1 var(--font-heading); color: var(--gold) }

dl { display: grid; gap: 6px; margin: 0 }
dl div { display: flex; justify-content: space-between; gap: 8px; padding-top: 6px; border-top: 1px solid var(--edge) }
dt, dd { margin: 0; font-size: 0.95rem; font-weight: 400; color: inherit }
.made, .marks .made { color: var(--bad) }

.panel.tip { flex-direction: row; align-items: center; justify-content: space-between }
.tip button { flex: none }
.advice { font: italic 1.1rem/1.35 var(--font-heading) }

ol { display: grid; grid-template-columns: repeat(3, 1fr); gap: 8px; margin: 0; padding: 0; list-style: none }
li { margin: 0 }

li button {
  display: grid;
  gap: 4px;
  width: 100%;
  padding: 10px;
  border: 1px solid var(--edge);
  border-radius: 12px;
  background: var(--panel);
}

li button:hover { border-color: var(--gold) }
b { display: flex; align-items: center; gap: 6px }
.marks { display: flex; flex-wrap: wrap; column-gap: 0.3em; font-size: 0.78rem; white-space: nowrap; color: var(--good) }

footer { display: flex; flex-wrap: wrap; justify-content: end; gap: 8px }
footer .ghost { margin-inline-end: auto }

@media (max-width: 22rem) {
  ol { grid-template-columns: 1fr 1fr }
}
