/* A piano is black and white in dark mode too, so these colors don't follow the palette. */
.keyboard {
  position: relative;
  width: 100%;
  height: 11rem;
  margin-inline: auto;
  border-top: 0.45rem solid #9c2742;
  border-radius: 0.4rem 0.4rem 0 0;
  direction: ltr;
}

.key {
  position: absolute;
  top: 0;
  display: flex;
  flex-direction: column;
  align-items: center;
  justify-content: end;
  gap: 0.15rem;
  height: 100%;
  min-width: 0;
  padding: 0 0 0.35rem;
  border: 1px solid #b9b0a8;
  border-top: 0;
  border-radius: 0 0 0.35rem 0.35rem;
  background: #fffdf8;
  box-shadow: inset 0 -3px #0000000f;
}

.key.black { z-index: 1; height: 60%; border-color: #120d0c; background: #26201f; box-shadow: 0 2px 3px #0005 }
.key:active { filter: brightness(0.9) }

.key.used { background: #f8e9df }
.key.previous { background: #efcdc9 }
.key.current { background: #e58c9b }
.key.black.used { background: #65504b }
.key.black.previous { background: #85505a }
.key.black.current { background: #c2405e }

.key-name { font-size: 0.7rem; color: #4d433e }

.key-label {
  display: grid;
  flex: none;
  place-items: center;
  width: 1.6rem;
  height: 1.6rem;
  border: 1.5px solid #9c2742;
  border-radius: 50%;
  background: #fff;
  color: #9c2742;
  font-size: 0.9rem;
  font-weight: 700;
}

.current .key-label { border-color: #fff; background: #7d1b33; color: #fff }

@media (width < 40rem) {
  .keyboard { height: 7.5rem }
}
