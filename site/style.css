@import "stet/look";

@palette { color: #ffd23d; gray: cool }

@font-face { font-family: face-poster; font-weight: bold; src: url(./fonts/dejavu-sans-condensed-bold.woff) }
@font-face { font-family: face-wide; font-weight: bold; src: url(./fonts/dejavu-sans-bold.woff) }
@font-face { font-family: face-slab; font-weight: bold; src: url(./fonts/dejavu-serif-condensed-bold.woff) }

:root {
  --font-size: 14px;
  --guide: #45e0ff;
  --good: #5fe0a0;
  --doubtful: #ffc14d;
  --bad: #ff7d86;
}

.app {
  max-width: 1560px;
  margin-inline: auto;
  padding: 0 20px 48px;
}

.masthead {
  display: flex;
  align-items: center;
  gap: 8px;
  height: 56px;

  h1 { margin: 0 auto 0 0; font: bold 17px face-poster, sans-serif }

  @media (width < 560px) {
    gap: 2px;

    img { display: none }
    h1 { font-size: 14px; line-height: 1.1 }
  }
}

main { display: grid; grid-template-columns: minmax(0, 1fr) 360px; gap: 20px 28px }
aside { display: grid; grid-template-columns: minmax(0, 1fr); gap: 20px 28px; align-content: start }

@media (width < 1020px) {
  .app { padding-inline: 12px }
  main { grid-template-columns: minmax(0, 1fr) }
  aside { grid-template-columns: repeat(auto-fit, minmax(min(100%, 340px), 1fr)) }
}

.panel {
  display: grid;
  grid-template-columns: minmax(0, 1fr);
  gap: 10px;
  align-content: start;

  h2 { margin: 0; font-size: 1em }
}

.workbench { display: grid; grid-template-columns: minmax(0, 1fr); gap: 10px; align-content: start }

.drop-zone { padding: 0; border: 0 }
.drop-zone.dropping { outline: 3px dashed var(--guide) }
