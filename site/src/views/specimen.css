.specimen { display: grid; grid-template-columns: minmax(0, 1fr); justify-items: center; min-width: 0 }

/* The abdomen runs off the bottom of a close view, so it fades out there. */
canvas { display: block; width: 100%; cursor: pointer; mask-image: linear-gradient(to top, transparent, #000 5%) }

.fold-controls { display: flex; align-items: center; gap: 0.75rem; width: min(16rem, 90%) }
.fold-controls button { flex: none; width: 4.6rem; background: #352c4b; color: #fff }
.fold-controls input { flex: 1; width: 0 }
