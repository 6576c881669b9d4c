header {
  display: flex;
  flex-wrap: wrap;
  align-items: center;
  justify-content: space-between;
  gap: 8px 20px;
  padding: 8px 16px;
}

hgroup { display: grid; gap: 0 }
h1 { margin: 0; font-size: 1.2rem; line-height: 1.2; letter-spacing: 0.06em; text-transform: uppercase; color: #ffb238 }
p { margin: 0; font-size: 0.9rem; color: #b4c0cd }

.chasm { color: #ffd27a; white-space: nowrap }

nav, .tools { display: flex; gap: 6px }

nav button {
  display: grid;
  place-content: center;
  gap: 3px;
  width: 42px;
  height: 42px;
  border: 1px solid #2b3543;
  border-radius: 8px;
  font-weight: 700;
  line-height: 1.1;
  text-align: center;
}

nav button:hover { background: #1a212b }
nav button[aria-current] { border-color: #ffb238; color: #ffb238 }
.pips { display: flex; gap: 3px }
.pips span { width: 6px; height: 6px; border-radius: 50%; background: #354153 }
.pips .earned { background: #ffb238 }

/* A page that's too narrow for square hall buttons, as on most laptops. */
@container (width < 1400px) {
  nav { gap: 3px }
  nav button { width: 34px }
}

/* A narrow window: the halls get a row of their own. */
@media (width < 568px) or ((width < 700px) and (height >= 520px)) {
  header { gap: 8px 0 }
  h1 { font-size: 0.85rem; letter-spacing: 0 }
  hgroup { flex: 1 }
  p { font-size: 0.8rem }
  nav { order: 1; flex-basis: 100%; gap: 3px }
  nav button { flex: 1; width: 0 }
  .tools { gap: 0 }
}

/* A tiny window: smaller type, and less room around it. */
@media (width < 370px) {
  header { gap: 4px 0; padding: 4px 8px }
  h1, p { font-size: 0.7rem }
  nav { gap: 2px }
  nav button { height: 36px }
}

/* A low window: everything goes in one thin row. */
@media (width >= 568px) and (height < 520px) {
  /* The bar needs more width than the hall has, and the window has it to spare. */
  header { flex-wrap: nowrap; align-self: center; gap: 8px; width: min(100dvw, 760px); min-width: 100%; padding: 2px 8px }
  h1, p { white-space: nowrap }
  hgroup { flex: none }
  nav { flex: 0 1 338px; min-width: 0 }
  h1 { font-size: 0.75rem }
  p { font-size: 0.75rem }
  nav, .tools { gap: 2px }
  nav button { flex: 1; width: 0; height: 32px }
}

/* A low window on the smallest phones, where that row only just fits. */
@media (568px <= width < 640px) and (height < 520px) {
  header { gap: 4px; padding-inline: 4px }
  h1, p { font-size: 0.7rem; letter-spacing: 0 }
  .tools { gap: 0 }
  .pips { gap: 1px }
  .pips span { width: 5px; height: 5px }
}
