ul {
  display: grid;
  grid-template-columns: repeat(auto-fit, minmax(min(100%, 390px), 1fr));
  gap: 4px 16px;
  margin: 0;
  padding: 0;
  color: var(--muted-foreground);
  font-size: 0.9em;
  list-style: none;
}

li { display: flex; gap: 8px; margin: 0 }
i { flex: none; box-sizing: border-box; width: 12px; height: 12px; margin-top: 0.3em }
.point { border-radius: 50%; background: #fff }
.blocked { border: 1px dashed #fff; background: repeating-linear-gradient(135deg, #fff5 0 1px, #0000 1px 4px) }
.nudged { border: 2px solid var(--good) }

@media (pointer: coarse) { .keys { display: none } }
