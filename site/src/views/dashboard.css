footer {
  display: grid;
  grid-template-columns: 1fr auto;
  gap: 8px 28px;
  padding: 10px 16px 12px;
}

.advice {
  grid-column: 1 / -1;
  min-height: 1.5em;
  margin: 0;
  font-size: 1.15rem;
  font-weight: 600;
  text-align: center;
}

.good { color: #9be69a }
.urgent, .hot dd { color: #ff8d6b }

dl { display: flex; gap: 32px; align-items: center; margin: 0 }
dt { color: #9aa7b5; font-size: 0.78rem; font-weight: 500; white-space: nowrap }
dd { margin: 0; font-size: 1.5rem; line-height: 34px; font-weight: 700; font-variant-numeric: tabular-nums }

.joints { flex: 1 }
.joints dd { display: flex; gap: 3px; height: 30px; margin-top: 4px }
.bar { flex: 1; display: flex; align-items: end; border-radius: 3px; overflow: hidden; background: #1a212b }
.bar span { flex: 1; background: #6d8195 }
.bar .warm { background: hsl(var(--hue) 100% 58%) }
.broken { background: #ff3d2e }

.buttons { display: flex; gap: 10px }

.skip { height: 54px; border: 2px solid #4f9a57; background: #122417; color: #c9f5c8; touch-action: none }
.skip[aria-disabled="true"] { border-color: #3a4654; background: none; color: #9aa7b5; opacity: 0.65 }

.switch {
  display: flex;
  justify-content: start;
  gap: 12px;
  width: 190px;
  height: 54px;
  border: 2px solid #3a86b8;
  background: #10202c;
  color: #cdeeff;
  text-align: start;
  touch-action: none;
}

.switch[aria-pressed="true"] { border-color: #b8fbff; background: #5ff0ff; color: #06222b }
.switch span { display: grid; line-height: 1.2 }
.switch small { color: inherit }

/* There's room for the longest advice, so that the hall keeps its size as the advice changes. */
@container (width < 940px) {
  .advice { min-height: 2lh }
}

/* A narrow window: only the two gauges that matter most are kept. */
@media (width < 568px) or ((width < 700px) and (height >= 520px)) {
  footer { gap: 6px 12px; padding: 8px 12px }
  .advice { font-size: 0.95rem; line-height: 1.25 }
  dl { gap: 14px }
  .joints, .bracing { display: none }
}

/* Most upright phones, where the longest advice takes three lines. */
@media (width < 440px) {
  .advice { min-height: 3lh }
}

/* A tiny window: one gauge goes over the other. */
@media (width < 370px) {
  dl { display: grid; justify-content: start; align-content: center; gap: 0 }
  .strain, .forecast { display: grid; grid-template-columns: 76px auto; align-items: baseline }
  dd { font-size: 1rem; line-height: 1.5 }
}

/* A low window: the advice, two gauges and the buttons share one row. */
@media (width >= 568px) and (height < 520px) {
  footer { grid-template-columns: 1fr auto auto; align-items: center; gap: 8px; padding: 4px 8px }
  .advice { grid-column: auto; align-content: center; min-height: 3lh; font-size: 0.85rem; line-height: 1.2; text-align: start }
  dl { gap: 12px }
  dd { font-size: 1.1rem; line-height: 1.2 }
  .joints, .bracing { display: none }
  .skip, .switch { height: 44px }

  /* On the smallest phones, the longest advice then takes four lines. */
  @container (width < 620px) {
    .advice { min-height: 4lh }
  }
}

/* Where room is short, the switch gives up its icon to make way for Skip. */
@container (width < 900px) {
  .buttons { gap: 4px }
  .skip { flex-direction: column; gap: 0; width: 44px; padding: 0; font-size: 0.8rem; line-height: 1.2 }
  .switch { width: 124px; padding: 0 0 0 6px }
  .switch :global(svg) { display: none }
}
