@import "stet/look";

@palette { color: #b8283e }

/* ---- Colors and type ---- */

:root {
  --black: #262a35;
  --snow: #fdf9ec;
  --paper: #f4e8c9;
  --dark-paper: #ebdfbd;
  --brown: #7a6a50;
  --dark-brown: #5d5140;
  --green: #24493a;
  --blue: #24559c;
  --crimson: #a92339;
  --gold: #e2a930;
  --pale-gold: #f5cc62;
  --radius: 2px;
  --font-sans: "Iowan Old Style", Georgia, "Liberation Serif", serif;
  --font-heading: var(--font-sans);
}

/* ---- The packet ---- */

body {
  margin: 0;
  background: var(--paper);
}

.packet {
  display: grid;
  grid-template: auto minmax(11rem, 1fr) auto / minmax(0, 1fr);
  box-sizing: border-box;
  height: 100dvh;
  padding: 10px 14px 6px;
  color: var(--black);
  background: var(--paper);
  box-shadow: inset 0 0 40px rgb(150 105 40 / 0.4);
}

.packet :is(h2, h3) {
  margin: 0;
  color: var(--green);
  font-size: 0.76rem;
  font-weight: 700;
  letter-spacing: 0.09em;
  text-transform: uppercase;
}

.packet h2 {
  color: var(--crimson);
  font-size: 1.15rem;
}

/* ---- The title and its buttons ---- */

.packet > header {
  display: grid;
  grid-template-columns: 1fr auto 1fr;
  align-items: center;
  gap: 0 1rem;
  padding: 6px 16px;
  color: var(--paper);
  background: var(--crimson);
  border: 2px solid var(--black);
  outline: 1px solid var(--gold);
  outline-offset: -6px;
}

h1 {
  grid-column: 2;
  margin: 0;
  color: inherit;
  font-size: clamp(1.25rem, 3.2vw, 2.4rem);
  font-weight: 700;
  line-height: 1.15;
  letter-spacing: 0.09em;
  text-transform: uppercase;
  text-shadow: 1px 1px var(--black), 2px 2px var(--black);
}

h1 i {
  color: var(--pale-gold);
  font-size: 0.7em;
  letter-spacing: 0;
  text-transform: none;
}

.throws {
  margin: 0;
  font-style: italic;
}

.buttons {
  display: flex;
  justify-content: end;
  gap: 6px;
}

.buttons button {
  min-height: 1.75rem;
  padding: 0 8px;
  color: var(--paper);
  white-space: nowrap;
  background: none;
  border: 1px solid var(--gold);
}

.buttons button:hover {
  background: rgb(0 0 0 / 0.25);
}

.buttons button:focus-visible {
  outline-color: var(--paper);
}

/* ---- The picture, and what is shown over it ---- */

.plate {
  position: relative;
  container-type: size;
  margin-top: 5px;
  border: 2px solid var(--black);
}

#mountains {
  position: absolute;
  width: 100%;
  height: 100%;
  cursor: grab;
  touch-action: none;
  user-select: none;
}

#mountains:active {
  cursor: grabbing;
}

.aim {
  position: absolute;
  top: 12px;
  left: 50%;
  padding: 2px 14px;
  font-size: 1.15rem;
  font-weight: 700;
  background: var(--paper);
  border: 3px double var(--black);
  translate: -50%;
  pointer-events: none;
}

/* In a short picture it would hide a flower, so it goes over the rock. */
@container (height < 26rem) {
  .aim { top: auto; bottom: 4px; z-index: 1; }
}

.reports {
  position: absolute;
  inset: auto 0 0;
  pointer-events: none;
}

.unreadable {
  margin: 0;
  padding: 2px 14px;
  text-align: center;
  background: var(--paper);
  border-top: 3px double var(--black);
}

/* ---- The result ---- */

.declaration {
  --headroom: 55cqh;
  position: absolute;
  top: 7%;
  left: 8%;
  display: grid;
  gap: 0.5rem;
  box-sizing: border-box;
  width: min(21rem, 84%);
  max-height: 86%;
  padding: 1rem 1.3rem;
  overflow: auto;
  text-align: center;
  background: var(--paper);
  border: 5px double var(--black);
  box-shadow: 4px 4px rgb(38 42 53 / 0.35);
}

.declaration :is(p, dl, dd) {
  margin: 0;
}

.declaration dl {
  display: block;
}

.declaration dl div {
  display: flex;
  justify-content: space-between;
  font-size: 1.3rem;
  border-bottom: 1px dotted;
}

.declaration dt {
  color: inherit;
  font: inherit;
}

.winner {
  color: var(--crimson);
  font-weight: 700;
}

.record {
  font-style: italic;
}

.picked {
  display: block;
  white-space: nowrap;
}

/* They keep to one row, since a second would make a short window's result scroll. */
.choices {
  display: flex;
  gap: 4px;
}

.choices button {
  flex: auto;
  padding-inline: 0.4rem;
}

.choices button:not(.primary) {
  background: var(--paper);
  border: 1px solid var(--black);
}

.choices .primary {
  line-height: 1;
  white-space: normal;
}

/* In a wide picture, the result goes to the left of where camera.stet puts the mule. In any other,
   it's above the mule. */
@container (aspect-ratio >= 5 / 3) {
  .declaration {
    --room: calc(50cqw - 36cqh);
    --headroom: 100cqh;
    left: clamp(4px, var(--room) - 21rem, 8%);
    width: min(21rem, var(--room) - 4px);
  }
}

@container (height < 26rem) or ((height < 34rem) and (aspect-ratio < 2)) {
  .declaration {
    top: 4px;
    gap: clamp(1px, (var(--headroom) - 11rem) / 12, 6px);
    max-height: calc(100% - 8px);
    padding: clamp(3px, (var(--headroom) - 11rem) / 8, 12px) 0.5rem;
    font-size: 0.8rem;
    line-height: 1.15;
    border-width: 3px;
  }

  .declaration dl div { font-size: 1rem; }
  .declaration button { min-height: 1.9rem; padding-block: 0; font-size: inherit; }
}

@container (width < 38rem) and (height < 19rem) {
  .declaration :is(h3, p:not(.record)) { display: none; }
  .picked { display: inline; }
  .picked::before { content: "· "; }
}

/* ---- The label ---- */

.packet > footer {
  display: grid;
  grid-template-columns: 15rem 1fr 15rem;
  margin-top: 5px;
  text-align: center;
  border: 4px double var(--black);
}

footer section {
  display: grid;
  place-content: center;
  justify-items: center;
  gap: 2px;
  padding: 4px 10px;
}

/* Its height is fixed, so that the picture doesn't jump when the words change. */
.directions {
  box-sizing: border-box;
  height: 6.2rem;
  border-inline: 1px solid var(--black);
}

.directions p {
  margin: 0;
  font-size: 1.1rem;
  line-height: 1.15;
}

.directions small {
  color: var(--dark-brown);
  font-style: italic;
}

.balance svg {
  width: 12.5rem;
  max-width: 100%;
  fill: var(--snow);
  stroke: var(--black);
}

.balance .post {
  fill: var(--gold);
}

.balance line {
  stroke-width: 3;
  stroke-linecap: round;
}

.balance text {
  font-size: 11.5px;
  font-weight: 700;
  text-anchor: middle;
  fill: var(--black);
  stroke: none;
}

.seeds {
  display: flex;
  gap: 7px;
  margin-top: 6px;
}

.seeds span {
  display: grid;
  grid: repeat(4, 10px) / auto-flow 7px;
  gap: 2px;
}

.seeds i {
  border: 1px solid var(--brown);
  border-radius: 80% 10%;
  transition: background 0.4s;
}

.seeds .gathered {
  background: var(--crimson);
  border-color: var(--black);
}

.way-back button {
  min-height: 2rem;
  padding-block: 0;
}

/* ---- Every dialog, and the two questions ---- */

dialog {
  background: var(--paper);
  border: 4px double var(--black);
}

/* The look draws a question's text up into its heading's margin. */
.packet [role="alertdialog"] h2 {
  margin-bottom: 1rem;
}

/* ---- What the album and the returns share ---- */

.album, .returns {
  width: min(56rem, 100vw - 16px);
  max-width: none;
  max-height: calc(100dvh - 16px);
  padding: 0 12px 12px;
  scroll-padding-top: 3.5rem;
}

/* The way out, and the album's count, stay in sight as the rest scrolls. */
:is(.album, .returns) header {
  position: sticky;
  top: 0;
  z-index: 1;
  display: flex;
  align-items: center;
  gap: 0.75rem;
  margin: 0;
  padding: 8px 0;
  background: var(--paper);
}

:is(.album, .returns) p {
  margin: 0;
}

:is(.album, .returns) .note {
  margin-bottom: 6px;
  font-style: italic;
  text-align: center;
}

:is(.album, .returns) button {
  min-height: 2rem;
  padding-block: 0;
  background: var(--paper);
  border: 1px solid var(--black);
}

/* ---- The album ---- */

.album .count {
  margin-inline-start: auto;
  font-weight: 700;
  white-space: nowrap;
}

.album ol {
  display: grid;
  grid-template-columns: repeat(auto-fill, minmax(clamp(6.3rem, 17%, 10rem), 1fr));
  gap: 8px;
  margin: 0;
  padding: 0;
  list-style: none;
}

.album li {
  display: grid;
  grid-row: span 4;
  grid-template-rows: subgrid;
  place-items: center;
  gap: 2px;
  margin: 0;
  padding: 6px 4px;
  font-size: 0.85rem;
  line-height: 1.15;
  text-align: center;
  background: var(--snow);
  border: 1px solid var(--black);
}

.album li p {
  color: var(--dark-brown);
  font-style: italic;
}

.album li .name {
  color: var(--crimson);
  font-weight: 700;
}

.mount {
  box-sizing: border-box;
  width: clamp(3.5rem, 11vmin, 5rem);
  aspect-ratio: 1;
  background: var(--dark-paper);
  border: 1px dashed var(--brown);
}

canvas.mount {
  border-style: solid;
}

.album.full {
  border-color: var(--gold);
  box-shadow: 0 0 0 3px var(--crimson), 0 0 40px var(--gold);
}

.album .flourish {
  margin-bottom: 8px;
  padding: 4px;
  color: var(--pale-gold);
  font-weight: 700;
  letter-spacing: 0.05em;
  text-align: center;
  background: var(--crimson);
  outline: 1px solid var(--gold);
  outline-offset: -3px;
}

@media (prefers-reduced-motion: no-preference) {
  .album.full .mount { animation: nod 1.2s ease-in-out 2; }
}

@keyframes nod {
  25% { rotate: -6deg; }
  75% { rotate: 6deg; }
}

/* ---- The returns ---- */

.returns {
  width: min(45rem, 100vw - 16px);
}

.returns header {
  z-index: 5;
  justify-content: space-between;
}

/* The sheet scrolls as a whole, and never sideways. */
.returns .ledger {
  margin: 0;
  padding: 0;
  overflow: visible;
  font-size: min(3.3vw, 1rem);
  border: 1px solid var(--black);
}

.ledger table {
  width: 100%;
  margin: 0;
  font-size: inherit;
}

.returns .ledger :is(th, td) {
  min-width: 0;
  max-width: none;
  height: auto;
  padding: 0.5em clamp(2px, 1vw, 10px);
  font-size: inherit;
  line-height: 1.15;
  white-space: normal;
  vertical-align: middle;
  background: var(--snow);
  border-bottom: 1px dotted var(--black);
  box-shadow: none;
}

.returns .ledger :is(th, td):last-child {
  padding-inline-start: min(2.5vw, 2rem);
}

.returns .ledger th {
  position: sticky;
  top: 3rem;
  color: var(--paper);
  font-size: 0.9em;
  font-weight: 700;
  background: var(--green);
}

.returns .ledger tbody tr:last-child td {
  font-weight: 700;
  background: var(--dark-paper);
  border-top: 3px double var(--black);
  border-bottom: 0;
}

.leader { font-style: italic; }
.leader.rhododendron { color: var(--crimson); }
.leader.blue_poppy { color: var(--blue); }

/* ---- Small windows. These come last, so that they override the rules above ---- */

@media (width < 960px), (height < 500px) {
  .packet { padding: 4px; }
  .packet h2 { font-size: 0.95rem; }
  .packet h3 { font-size: 0.62rem; letter-spacing: 0.02em; }
  .packet > footer { grid-template-columns: 11rem 1fr 11rem; }
  .directions p { font-size: 0.92rem; }
  .balance svg { width: 9.5rem; }
  .seeds { gap: 4px; }
  .seeds span { grid: repeat(4, 8px) / auto-flow 6px; gap: 1px; }

  /* The keys are left out to save room, until a keyboard is used. */
  .packet:not(:has(:focus-visible)) .directions { height: 4.8rem; }
  .packet:not(:has(:focus-visible)) .directions small { display: none; }
}

@media (width < 760px) {
  .packet > header { gap: 0 6px; padding-inline: 10px; }
  .throws, .buttons button { font-size: 0.8rem; }
  .buttons button { padding-inline: 5px; }
}

/* A narrow window stacks the title and the label, unless it's a phone on its side, which has no
   height to spare. */
@media (width < 640px), ((width < 700px) and (height >= 500px)) {
  .packet > header { grid-template-columns: auto 1fr; }
  .packet > footer { grid-template-columns: 1fr 1fr; }
  h1 { grid-area: 1 / 1 / 2 / 3; text-align: center; }
  .directions { grid-area: 1 / 1 / 2 / 3; border-inline: 0; border-bottom: 1px solid var(--black); }
}

@media (640px <= width < 760px) and (height < 500px) {
  .packet > footer { grid-template-columns: 9.5rem 1fr 9.5rem; }
  footer section { padding-inline: 4px; }
  .packet h3 { font-size: 0.58rem; letter-spacing: 0; }
  .balance svg { width: 9rem; }
  .directions p { font-size: 0.86rem; }
}
