@import "stet/look";

@palette { color: #b8283e }

:root {
  --black: #262a35;
  --paper: #f4e8c9;
  --green: #24493a;
  --crimson: #a92339;
  --gold: #e2a930;
  --radius: 2px;
  --font-sans: "Iowan Old Style", Georgia, "Liberation Serif", serif;
  --font-heading: var(--font-sans);
}

body {
  margin: 0;
  background: var(--paper);
}

.packet {
  display: grid;
  grid-template: auto minmax(11rem, 1fr) auto / minmax(0, 1fr);
  box-sizing: border-box;
  height: 100dvh;
  padding: 10px 14px 6px;
  color: var(--black);
  background: var(--paper);
  box-shadow: inset 0 0 40px rgb(150 105 40 / 0.4);
}

.packet > header {
  display: grid;
  grid-template-columns: 1fr auto 1fr;
  align-items: center;
  gap: 0 1rem;
  padding: 6px 16px;
  color: var(--paper);
  background: var(--crimson);
  border: 2px solid var(--black);
  outline: 1px solid var(--gold);
  outline-offset: -6px;
}

h1 {
  grid-column: 2;
  margin: 0;
  color: inherit;
  font-size: clamp(1.25rem, 3.2vw, 2.4rem);
  font-weight: 700;
  line-height: 1.15;
  letter-spacing: 0.09em;
  text-transform: uppercase;
  text-shadow: 1px 1px var(--black), 2px 2px var(--black);
}

h1 i {
  color: #f5cc62;
  font-size: 0.7em;
  letter-spacing: 0;
  text-transform: none;
}

.plate {
  position: relative;
  margin-top: 5px;
  border: 2px solid var(--black);
}

canvas {
  position: absolute;
  width: 100%;
  height: 100%;
  cursor: grab;
  outline: none;
  touch-action: none;
  user-select: none;
}

canvas:active {
  cursor: grabbing;
}

.throws {
  margin: 0;
  font-style: italic;
}

.aim {
  position: absolute;
  top: 12px;
  left: 50%;
  padding: 2px 14px;
  font-size: 1.15rem;
  font-weight: 700;
  background: var(--paper);
  border: 3px double var(--black);
  translate: -50%;
  pointer-events: none;
}
