svg { display: block; width: 100%; max-width: none }

.action {
  position: absolute;
  inset: 0;
  cursor: crosshair;
  touch-action: none;
  user-select: none;
  will-change: transform;
}
