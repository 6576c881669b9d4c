@import "stet/look";

@palette { color: #ffb238; gray: cool }

body { background: #0b0e13 }

/* app.stet sets --hall-height, --screen-width and --view-width here, in the hall's units. */
main {
  /* The page is as wide as the hall can be, if the bars above and below it are their usual height. */
  --bars: 178px;
  width: min(100%, max((100dvh - var(--bars)) * var(--screen-width) / var(--hall-height), 560px));
  height: 100dvh;
  margin: 0 auto;
  padding: 0;
  display: flex;
  flex-direction: column;
  justify-content: safe center;
  background: none;
  container-type: inline-size;
}

/* The bars have a usual layout, and three more, which topbar.css and dashboard.css call by these
   names. A media query can't use a variable, so a change to one has to be made in both sheets.

     narrow   under 700 wide, and not low               a phone that's upright
     tiny     under 370 wide, and so narrow as well     the smallest of those
     low      under 520 high, and at least 568 wide     a phone on its side

   The bars are thinner in a low window, which leaves room for a wider hall. */
@media (height < 520px) {
  main { --bars: 94px }
}

/* The tools keep their words only while there's room. */
@container (width < 1200px) {
  .tool { padding-inline: 8px }
  .tool span { display: none }
}

/* The bars take the height that they need, and the hall shrinks to fit the room that's left. */
.room {
  --shape: var(--view-width) / var(--hall-height);
  position: relative;
  aspect-ratio: var(--shape);
  min-height: 160px;
  container-type: size;
}

.stage {
  position: relative;
  width: min(100%, 100cqh * var(--shape));
  margin: 0 auto;
  overflow: clip;
  background: #141b24;
}
