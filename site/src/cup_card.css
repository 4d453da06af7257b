/* This is a chalkboard, so it's dark in both light and dark mode. */
.cup-card {
  display: flex;
  flex-wrap: wrap;
  align-items: center;
  justify-content: center;
  gap: 1.75rem 3rem;
  padding: 2.25rem clamp(1.25rem, 4vw, 3rem);
  border: 0;
  border-radius: calc(var(--radius) * 1.5);
  background: radial-gradient(circle at 15% 30%, #573420, #2c1a10 75%);
  color: #fdf3e3;
}

/* The rings are a cup's rim and its saucer, seen from above. */
.cup-button {
  display: grid;
  place-content: center;
  justify-items: center;
  gap: 0.25rem;
  width: 10rem;
  height: 10rem;
  margin: 1.1rem;
  border-radius: 50%;
  background: radial-gradient(circle, #f3d7a7 45%, #d9a15e 66%, #8a4b24 72%);
  box-shadow: 0 0 0 0.45rem #fffaf2, 0 0 0 1.1rem #fffaf22b;
  color: #2c1a10;
  font-size: 1.125rem;
  font-weight: 700;
  touch-action: manipulation;
  transition: scale 120ms;
}

.cup-button:hover { scale: 1.03 }
.cup-button:active { scale: 0.96 }
.cup-button:focus-visible { outline: 3px solid #f3d7a7; outline-offset: 1.1rem }
.cup-icon { width: 2.75rem; height: 2.75rem }

.tally { display: grid; flex: 1 1 16rem; gap: 1rem }
h1 { font-size: 2.75rem }
p { color: #dcc6ab }
.link { color: #fdf3e3; font: inherit; text-decoration: underline; outline-color: currentColor }

.marks { display: flex; flex-wrap: wrap; gap: 0.5rem 0.9rem }
.marks:empty { display: none }
.marks svg { width: 2.75rem }
line { stroke: currentColor; stroke-width: 2.25; stroke-linecap: round }

@media (prefers-reduced-motion: no-preference) {
  line { stroke-dasharray: 1; animation: chalk 400ms ease-out }
}

@keyframes chalk {
  from { stroke-dashoffset: 1 }
}
