svg { display: block; width: 100%; max-width: none }

.action {
  position: absolute;
  inset: 0;
  cursor: crosshair;
  touch-action: none;
  user-select: none;
  will-change: transform;
}

.world, .long-world { position: relative }
.long-world { will-change: translate }

@media (orientation: portrait) and (width < 700px) {
  /* A share of the hall's width is in view, and the focus is in the middle of that. */
  .world {
    --share: 0.42;
    width: calc(100% / var(--share));
    translate: calc(-100% * clamp(0, var(--focus) - var(--share) / 2, 1 - var(--share))) 0;
    transition: translate 0.6s ease-out;
  }
}
