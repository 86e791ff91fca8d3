.stage { position: relative; container-type: inline-size; user-select: none }
.stage :global(canvas) { display: block; width: 100%; background: #26222e }

svg {
  --knob-scale: 1;

  position: absolute;
  inset: 0;
  width: 100%;
  height: 100%;
  overflow: visible;
  outline: none;
  touch-action: none;
}

@container (width < 760px) { svg { --knob-scale: 1.5 } }
@container (width < 480px) { svg { --knob-scale: 2.6 } }

.drawing { cursor: crosshair }
.drawing :global(*) { pointer-events: none }

.prompt {
  position: absolute;
  inset: auto 12px 12px;
  width: fit-content;
  margin: 0 auto;
  padding: 6px 14px;
  border-radius: 16px;
  background: var(--guide);
  color: #06202b;
  font-weight: 600;
  pointer-events: none;
}

.prompt.problem { inset: 12px 12px auto; background: var(--bad); color: #30060c }
