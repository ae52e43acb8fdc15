/* One finger can scroll up and down from a slider, and two can scroll or zoom. */
input { touch-action: pan-y pinch-zoom; }

/* Chromium forbids zooming from this inner box, whatever a style says, unless it has no layout. */
input::-webkit-slider-container { display: contents; }
