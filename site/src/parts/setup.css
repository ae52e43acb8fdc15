/* These are wider than other panels, to fit a row such as "E½♭4, down 250 cents, 329.6 Hz". */
.setups { grid-template-columns: repeat(auto-fit, minmax(min(21rem, 100%), 1fr)); }

.bookend { font-weight: 700; }
