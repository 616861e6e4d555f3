.stars { color: #d9d0b8; letter-spacing: 0.05em; line-height: 1; }
.stars .earned { color: #f0a500; }

/* A star that isn't earned is hollow. */
@media (forced-colors: active) {
  .stars { forced-color-adjust: none; color: transparent; -webkit-text-stroke: 1px CanvasText; }
  .stars .earned { color: CanvasText; }
}
