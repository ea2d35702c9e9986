.quote {
  display: grid;
  grid-template-columns: minmax(0, 1fr);
  gap: 20px;
  max-width: 920px;
  margin: 20px auto;
  padding: clamp(14px, 4vw, 44px);
  background: var(--card);
  border: 1px solid var(--border);
  border-radius: 10px;
}

h2 { margin: 0; font: italic 700 26px var(--font-heading); outline: none }
h3 { margin: 0; font-size: 17px }
p { margin: 0 }
.muted { margin: 4px 0 0; font-size: 12.5px }
.quote :global(input) { width: 100%; min-width: 0 }

.terms, .prices { display: grid; grid-template-columns: repeat(auto-fill, minmax(220px, 1fr)); align-items: start; gap: 12px 20px }
.prices { margin-top: 10px }
.price { position: relative }
.price .badge { position: absolute; inset: auto 7px 7px auto; pointer-events: none }

.samples {
  display: flex;
  flex-wrap: wrap;
  align-items: center;
  justify-content: space-between;
  gap: 8px;
  padding: 8px 12px;
  border-radius: 8px;
  background: color-mix(in srgb, var(--warning) 9%, transparent);
}
