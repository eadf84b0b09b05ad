input { width: 100%; height: 1.375rem; min-height: 0; margin: 0; touch-action: pan-y; }

/* This part would move the knob as a finger lands. Taps and the mouse still reach the input. */
input::-webkit-slider-container { pointer-events: none; }
