header {
  display: flex;
  flex-wrap: wrap;
  align-items: center;
  justify-content: space-between;
  gap: 8px 20px;
  padding: 8px 16px;
}

hgroup { display: grid; gap: 0 }
h1 { margin: 0; font-size: 1.2rem; line-height: 1.2; letter-spacing: 0.06em; text-transform: uppercase; color: #ffb238 }
p { margin: 0; font-size: 0.9rem; color: #b4c0cd }

nav, .tools { display: flex; gap: 6px }

nav button {
  display: grid;
  place-content: center;
  gap: 3px;
  width: 42px;
  height: 42px;
  border: 1px solid #2b3543;
  border-radius: 8px;
  font-weight: 700;
  line-height: 1.1;
  text-align: center;
}

nav button:hover { background: #1a212b }
nav button[aria-current] { border-color: #ffb238; color: #ffb238 }
.pips { display: flex; gap: 3px }
.pips span { width: 6px; height: 6px; border-radius: 50%; background: #354153 }
.pips .earned { background: #ffb238 }
