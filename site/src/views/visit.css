.visit { width: min(56rem, 100vw - 1.5rem); max-width: none }
.verdict { display: grid; grid-template-columns: 5fr 4fr; align-items: center; gap: 1.25rem 1.75rem }
.side-by-side { display: grid; grid-template-columns: 1fr 1fr; gap: 0.6rem }
figure { min-width: 0; margin: 0 }
figcaption { margin-top: 0.4rem; text-align: center }
figure .niche { aspect-ratio: 0.68; border-radius: 50% 50% 10px 10px / 33% 33% 10px 10px }
figure .niche :global(canvas) { width: 100%; height: auto; object-fit: contain }

.words { display: grid; gap: 0.8rem }
h2 { margin: 0; font-size: 1.5rem; font-style: italic; line-height: 1.2 }
.likeness { display: flex; align-items: center; gap: 0.75rem; white-space: nowrap }
meter { flex: 1; min-width: 0 }

/* A remark's number looks like its pin in the picture. */
ol { display: grid; gap: 0.6rem; margin: 0; padding: 0; list-style: none; counter-reset: pin }
li { display: flex; gap: 0.6rem; margin: 0; counter-increment: pin }

li::before {
  content: counter(pin);
  flex: none;
  width: 1.4rem;
  height: 1.4rem;
  border-radius: 50%;
  background: #fff;
  color: #231c2b;
  font-weight: 700;
  line-height: 1.4rem;
  text-align: center;
}

.gift { display: flex; align-items: center; gap: 0.6rem; padding: 0.5rem 0.8rem }
.gift :global(canvas) { flex: none; height: 5.5rem }

/* Sunlight wheels slowly behind a picture that has been accepted. */
.triumph { height: min(27rem, 55vh); overflow: hidden; isolation: isolate }

.triumph::before {
  content: "";
  position: absolute;
  inset: -60% -50% -30%;
  z-index: -1;
  background: repeating-conic-gradient(rgb(255 210 120 / 0.4) 0 6deg, transparent 10deg 16deg, rgb(255 210 120 / 0.4) 20deg);
  mask-image: radial-gradient(closest-side, #000 15%, transparent 80%);
}

@media (prefers-reduced-motion: no-preference) {
  .triumph::before { animation: wheel 90s linear infinite }
}

@keyframes wheel {
  to { rotate: 360deg }
}

@media (max-width: 760px) {
  .verdict { grid-template-columns: minmax(0, 1fr) }
  .triumph { height: 16rem }
}

@media (forced-colors: active) {
  li::before { outline: 1px solid }
}
