.verdict {
  position: absolute;
  top: 7%;
  left: 50%;
  translate: -50% 0;
  display: grid;
  gap: 14px;
  width: min(520px, 94%);
  max-height: 90%;
  overflow: auto;
  padding: 20px 24px;
  border: 1px solid #39465a;
  border-radius: 14px;
  background: #10151df2;
  box-shadow: 0 18px 50px #000a;
  text-align: center;
  animation: arrive 0.35s 0.3s backwards;
}

/* An early press mustn't move the focus either, or Enter would go to another button. */
.unseen { pointer-events: none }

@keyframes arrive {
  from { opacity: 0 }
}

h2 { margin: 0; font-size: 1.6rem; color: #ffb238 }
p { margin: 0; color: #c4ceda }
ul { display: flex; gap: 10px; margin: 0; padding: 0; list-style: none }

li {
  flex: 1;
  display: grid;
  justify-items: center;
  gap: 6px;
  padding: 10px 4px;
  border: 1px dashed #4a5668;
  border-radius: 10px;
  color: #97a3b3;
  font-size: 0.9rem;
}

li :global(svg) { width: 24px; height: 24px }
.earned { border: 1px solid #ffb23888; background: #ffb2381c; color: #ffd27a }
.choices { display: flex; flex-wrap: wrap; justify-content: center; gap: 10px }

/* A small hall, as on a phone: the card is tighter. */
@container (height < 380px) {
  .verdict { top: 3%; gap: 6px; max-height: 94%; padding: 8px 14px; font-size: 0.85rem }
  h2 { font-size: 1.15rem }
  li { padding: 4px }
}

/* A small hall that's wide, as on a phone on its side: each mark's icon goes beside its words. */
@container (height < 380px) and (width >= 500px) {
  li { display: flex; justify-content: center; align-items: center }
}
