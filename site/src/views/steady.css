/* The browser mustn't make up for the same change by scrolling. */
.held { position: relative; overflow-anchor: none }
