.board {
  display: block;
  width: 100%;
  border-radius: 22px;
  background: var(--sand);
  box-shadow: 0 0 0 5px var(--frame), 0 18px 40px -12px rgb(70 30 10 / 0.45);
  touch-action: manipulation;
  user-select: none;
  -webkit-tap-highlight-color: transparent;
}

.rival {
  fill: #d8432f;
  fill-opacity: 0.18;
  stroke: #d8432f;
  stroke-width: 7;
  stroke-dasharray: 20 12;
  stroke-linejoin: round;
}
