svg { display: block; width: 100%; max-width: none }

.action {
  position: absolute;
  inset: 0;
  cursor: crosshair;
  touch-action: none;
  user-select: none;
  will-change: transform;
}

.world, .long-world { position: relative }
.long-world { will-change: translate }

/* A share of the hall's width is in view, and the focus is in the middle of that. */
.panning {
  --share: calc(var(--view-width) / var(--screen-width));
  width: calc(100% / var(--share));
  translate: calc(-100% * clamp(0, var(--focus) - var(--share) / 2, 1 - var(--share))) 0;
  transition: translate 0.6s ease-out;
}
