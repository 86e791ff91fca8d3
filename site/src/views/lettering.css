header { display: flex; align-items: center; justify-content: space-between }
h3 { margin: 4px 0 0; font-size: 0.9em }

.faces { display: flex; width: 100% }
.faces button { flex: 1; font-weight: bold }
.face-poster { font-family: face-poster, sans-serif }
.face-wide { font-family: face-wide, sans-serif }
.face-slab { font-family: face-slab, serif }

.colors { display: flex; flex-wrap: wrap; align-items: center; gap: 8px }
.colors label { display: flex; align-items: center; gap: 6px; font-weight: normal }
.colors input { width: 32px; height: 28px; min-height: 0; padding: 2px }

.swatch {
  width: 26px;
  height: 26px;
  min-height: 0;
  padding: 0;
  border: 4px solid;
  border-radius: 50%;
  box-shadow: 0 0 0 1px rgb(255 255 255 / 0.3);
}

.swatch[aria-pressed=true] { box-shadow: 0 0 0 2px var(--guide) }

.slider { display: grid; grid-template-columns: 6.5em minmax(0, 1fr) 3.6em; align-items: center; gap: 8px }
.slider input { min-height: 24px; height: 24px }
.amount { text-align: end; font-variant-numeric: tabular-nums }
