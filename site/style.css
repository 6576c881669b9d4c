@import "stet/look";

@palette { color: #ffb238; gray: cool }

body { background: #0b0e13 }

main {
  /* The hall is as wide as it can be while the bars above and below it still fit the window. */
  --bars: 178px;
  width: min(100%, max((100dvh - var(--bars)) * 1600 / 760, 560px));
  min-height: 100dvh;
  margin: 0 auto;
  padding: 0;
  display: flex;
  flex-direction: column;
  justify-content: center;
  background: none;
  container-type: inline-size;
}

@media (height < 520px) {
  main { --bars: 94px }
}

/* The tools keep their words only while there's room. */
@container (width < 1200px) {
  .tool { padding-inline: 8px }
  .tool span { display: none }
}

.stage { position: relative; overflow: clip; background: #141b24 }
