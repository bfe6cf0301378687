.trial { display: grid; grid-template-columns: minmax(0, 1fr) 9.5rem; align-items: center; gap: 0.5rem }
.trial.stacked { grid-template-columns: minmax(0, 1fr); gap: 0 }
.trial span, .risk { font-size: 0.8125rem }
.trial span { font-weight: 600; text-align: end }

/* The track is green as far as a request helps. The view sets how far that is. */
input {
  width: 100%;
  height: 1.5rem;
  margin: 0;
  appearance: none;
  background:
    linear-gradient(var(--success-mark) 0 0) no-repeat left,
    linear-gradient(color-mix(in oklab, var(--destructive) 35%, var(--card)) 0 0) no-repeat left;
}
input::-webkit-slider-runnable-track { background: none }
input::-webkit-slider-thumb { border-image: none; background: var(--primary) }
input::-moz-range-track, input::-moz-range-progress { background: none }

.outline {
  flex: 1;
  align-content: center;
  min-width: 0;
  overflow: hidden;
  border: 2px dotted;
  border-radius: 5px;
  font-weight: 600;
  line-height: 1rem;
  text-align: center;
}

/* With no room for the number, which is the widest word, all the words wrap out of sight. */
.fits { align-content: start; row-gap: 1rem; height: auto; background: var(--success-soft); color: var(--success) }
.fits .words { flex: 1 0 min-content; align-self: center }

/* The blur keeps the words of the block underneath from showing through. */
.overrun {
  background: color-mix(in oklab, var(--destructive-soft) 75%, transparent);
  color: var(--destructive);
  backdrop-filter: blur(6px);
}
