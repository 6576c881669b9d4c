@import "stet/look";

@palette { color: #ffb238; gray: cool }

body { background: #0b0e13 }

main {
  /* The page is as wide as the hall can be, if the bars above and below it are their usual height. */
  --bars: 178px;
  width: min(100%, max((100dvh - var(--bars)) * 1600 / 760, 560px));
  height: 100dvh;
  margin: 0 auto;
  padding: 0;
  display: flex;
  flex-direction: column;
  justify-content: safe center;
  background: none;
  container-type: inline-size;
}

@media (height < 520px) {
  main { --bars: 94px }
}

/* The tools keep their words only while there's room. */
@container (width < 1200px) {
  .tool { padding-inline: 8px }
  .tool span { display: none }
}

/* The bars take the height that they need, and the hall shrinks to fit the room that's left. */
.room { --shape: 1600 / 760; position: relative; aspect-ratio: var(--shape); min-height: 160px; container-type: size }

.stage {
  position: relative;
  width: min(100%, 100cqh * var(--shape));
  margin: 0 auto;
  overflow: clip;
  background: #141b24;
}

/* An upright phone shows a share of the hall's width, as in stage.css. */
@media (orientation: portrait) and (width < 700px) {
  .room { --shape: 672 / 760 }
}
